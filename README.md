# Opening Hand Odds

`hand-odds` gives the exact chance that a deck deals a playable opening hand, allowing for redraws,
for cards that can fill several roles, and for limits on what a hand may keep.

    stet build -o tmp/hand-odds
    tmp/hand-odds examples/forest.deck

That deck file is:

    # Seven cards, with two redraws that are each one card smaller.
    hand 7
    redraws 2
    shrink 1

    need 2 resource
    need 1 cheap attacker

    card 20 Forest: resource
    card 4 Grove Elf: resource, cheap attacker
    card 8 Young Wolf: cheap attacker
    card 28 Everything else

And its report is:

    Deck: 60 cards

    A playable hand needs
      2 resource        24 cards can fill this
      1 cheap attacker  12 cards can fill this

    Cards that fill no need
      28 Everything else

    Attempt 1: 7 cards
      This hand is playable         66.74%  715972/1072797

    Attempt 2: 6 cards
      This hand is playable         54.69%  13689119/25031930
      It's the first playable one   18.19%  139560568205/767262268806

    Attempt 3: 5 cards
      This hand is playable         40.00%  182045/455126
      It's the first playable one    6.03%  7017225393502175/116400335784199852

    Overall
      Some hand is playable         90.96%  105873977314134937/116400335784199852
      No hand is playable            9.04%  10526358470064915/116400335784199852

"This hand is playable" is the chance for a hand of that size, once it's dealt. "It's the first
playable one" also requires every earlier hand to be bad. A chance that would round to 0% or 100%,
and isn't exactly that, shows as `<0.01%` or `>99.99%`.

Give `-` as the file to read standard input. The exit code is 1 if the deck is refused, 2 for a
wrong command line or a failure to read or write, and 102 if there isn't enough memory.

## The deck file

| Line | Meaning |
|-|-|
| `card N NAME: ROLE, ROLE` | The deck has N copies of a card, and each can fill any one of these roles. |
| `card N NAME` | The deck has N cards with no role. |
| `need N ROLE` | A playable hand gives N cards to this role. A file has at least one need. |
| `limit N ROLE` | A playable hand keeps at most N cards that have this role. N may be 0. |
| `hand N` | The first hand has N cards. This is required. |
| `redraws N` | A bad hand may be shuffled back and replaced N times, at most 1000. The default is 0. |
| `shrink N` | Each new hand has N fewer cards than the last. The default is 0. |
| `putback N` | In place of `shrink`: each new hand is dealt at full size, and you keep N fewer cards than the last time. |
| `# …` | A comment, on a line of its own. |

Lines may come in any order. Names and roles may contain spaces, and their case doesn't matter. The
roles follow a line's last colon, so if a card has a colon in its name and no role, end its line
with another colon. On a line with a colon, `#` can only number the card, as in `Android #17: ally`.
The report lists any role that's neither needed nor limited, which helps to spot a misspelling.

A name may be any text, so a slip can make a role part of a name, and lower the odds with no error.
`card 4 Island land`, with its colon forgotten, is a card called "Island land" that has no role. A
full-width colon does the same, and in `card 4 Island: land, cost:1` the only role is "1". Look for
such a card under "Cards that fill no need". That lists, in the file's order, each card that has at
least one copy and no role that a `need` line names. It's left out if there's no such card.

A slip that hides a limited role can raise the odds. So what follows the first colon of a card's
name is split at its colons and commas, and if a whole piece is a limited role, the card's first
line is refused, even with 0 copies. With `limit 1 slow`, that refuses `card 8 Marsh: slow: land`,
and accepts `card 4 Marsh: Slow Water: land`. A real name of this form must be retyped without its
colon, as in `card 8 Marsh Slow: land`. Other slips can still raise the odds, such as a misspelled
role or `card 8 Marsh, slow: land`, so check each limit's number of cards in the report.

## Listing a card on several lines

All the `card` lines with the same name are one card, whatever their case and spacing, and their
copies add up. There may be any number of them, anywhere in the file, and any may have 0 copies. The
card has the spelling and the place of its first line. A line with no roles takes the card's, whether
it's above or below them. Here there are 24 Forests, and all are lands:

    card 20 Forest: land
    card 36 Spells
    card 4 forest

Under "Cards that fill no need" the card has one row, with its total, or none if that's 0. The hand
may be as large as the deck with all of its lines counted. Each line is read by itself, so a name
that has a colon in it still needs another after it. A need, a limit or a setting that's given twice
is refused.

All of a card's lines that give roles must give the same ones, needed or not, whatever their order,
case or repeats. The first line that differs is refused. If only some copies should have a role, give
those a name of their own.

Take care with a line that has no roles, since it's never refused for that. `card 38 Other` with
`card 2 Other: land` is 40 lands, and not 2.

## Limits, and putting cards back

A limit counts every kept card that has its role, whichever need the card fills, or none. A card
with two limited roles counts toward both. A role may be both needed and limited, so `need 2 land`
and `limit 4 land` ask for 2 to 4 lands. A limit isn't a need, so a card that has only limited roles
is listed under "Cards that fill no need".

With `putback N`, every attempt deals the first hand's size from the whole deck. You keep every card
at the first attempt, and exactly N fewer at each later one than at the last, choosing which after
you've seen them. A card that's put back fills no need, and counts toward no limit. The hand is
playable if some one choice of cards to keep is within every limit and meets every need.

To exempt a flexible card from a limit, put the limit on a role of its own, and leave that role off
the card. Here a Grove Elf can be a resource, but only Forests count toward the limit of 4:

    hand 7
    redraws 3
    putback 1

    need 2 resource
    need 1 cheap attacker
    limit 4 plain land
    limit 2 expensive

    card 20 Forest: resource, plain land
    card 4 Grove Elf: resource, cheap attacker
    card 8 Young Wolf: cheap attacker
    card 6 Old Dragon: expensive
    card 22 Everything else

The report lists the limits after the needs, and says how many cards each later attempt keeps:

    A playable hand has at most
      4 plain land  20 cards in the deck
      2 expensive   6 cards in the deck
    …
    Attempt 2: 7 cards, keep 6
      This hand is playable         66.61%  4287307/6436782

These are refused, whatever the order of the lines:
- a second limit for a role, or a fifth limit;
- a limit whose role is on no `card` line, such as `limit 4 lands` for `land`. A card with 0 copies
  is enough, so you can still try the deck without it;
- a file that has limits but no need;
- a second `putback` line, or both `putback` and `shrink`, even of 0;
- a rule that would keep fewer than 0 cards;
- any `putback` line, even of 0, together with a card that has two different limited roles, even if
  it has 0 copies.

## Speed

The count doesn't go through the hands, and src/counting.stet explains what it does instead. Its
time depends mostly on how many `need` lines are linked to each other by cards that they share. With
60 different cards and a hand of one card for each need, 7 such needs take under a millisecond, 12
take 0.02 s, 16 take 0.3 s and 20 take 7 s. The most that it accepts is 22, which takes about a
minute and 5 GB. A hand that's twice as large takes about twice the time and memory.

Each limit multiplies the time and the memory, by more if it allows more cards. If cards are put
back, needs whose cards share a limited role are linked too. With 60 different cards, a hand of 7
and two redraws, 6 needs and 3 limits take under 0.05 s, with or without `putback`. But 18 linked
needs and one limit of 9 take 18 s and 3 GB, and 14 with three limits of 4, `putback 1` and a hand
of 16 take 20 s and 4 GB. A hand of 1,000 with a limit of 500 takes nearly two minutes, even for one
need.

With 60 different cards, three unlinked needs of 4, four limits of 16 and a hand of 25 take about
5 s. Larger needs, limits and hands take longer.

With four limits that are each below the first hand's size, more than 12 linked needs are refused.
That's the only rule on limits and linked needs, so a deck can still run out of memory: with three
limits from about 15 linked needs, with one from about 20, and with fewer needs if the hand and the
limits are large, even with four limits and 12 needs or fewer.

The exact fractions grow with each redraw. With 60 cards, the most that it accepts, 1000, take under
a second, and print 3 MB for a hand of 7. With 1,000 cards and a hand of 100, they take over a
minute.

## What's proved, and what's tested

The proofs are about the deck as the program read it. Reading your file and writing the report's
text are only tested, apart from the last three points in this list.

Proved, for a deck of any size:
- **The count of playable hands is exact.** It's the number that you'd get by dealing every hand,
  and looking for one choice of cards to keep that's within every limit and meets every need, with
  no card used twice. src/hands.stet defines that number, and src/lemmas/ shows that the quick count
  agrees.
- The order of the cards, a card's roles, the needs and the limits never changes that count.
- For the same cards with the same roles, adding or tightening a limit never raises an attempt's
  chance of a playable hand.
- There's one attempt more than there are redraws. Each deals and keeps as many cards as the rule
  says, and its chance is its playable hands, out of all the hands of that size in the whole deck.
- The chance of being the first playable hand and the overall chance are exact, and another redraw
  never lowers the overall chance.
- A percentage is the exact chance, rounded to the nearest hundredth. It's 0 or 100 only if the
  chance is exactly that.
- Each card with at least one copy either can fill a need or is picked for "Cards that fill no
  need", and never both. No other card is picked, and they keep the deck's order.
- The code that writes the report is given the exact odds of the deck that was read. A file that's
  refused gets no report.
- A deck is refused for its linked needs only if it has more than 22 needs, and a hand of more than
  22 cards, or else four limits, more than 12 needs and a hand of more than 12. More than 12 needs
  are never counted together with four limits.
- Odds are never worked out for more than 1000 redraws, more than 4 limits, a hand that's larger
  than the deck, or a `putback` above 0 with a card that has two limited roles. That such a file is
  refused, and not quietly cut down to fit, is only tested.
- In an accepted deck, every limit has a role that some card has.
- Adding a line to a card adds up the copies, keeps the card's spelling and any roles that it has,
  and changes no other card. If the line gives roles, the card then has just those. The step is
  refused only if the two give different roles, or the deck is too large. That your file's lines go
  through this step, to the right card, and so give the right deck, is only tested.

The proofs don't rule out a crash, a long wait or running out of memory. They rely on the claims of
Stet's own libraries, including its big integers.

Checked on every run: reducing a fraction leaves no remainder, so it keeps its value.

Only tested:
- Reading the file, which includes refusing a bad one, and the text of the report, which includes
  putting each number on the right line and reducing it to lowest terms. Drawn files of up to 10
  cards go through the whole command, and every line of odds is compared with a model that deals
  every hand, and tries every choice of cards to keep.
- That a file with no `limit` or `putback` line gets the report that it got before there were any.
- That moving some of a card's copies to a new last line never changes the report, and that a card
  whose copies are spread over several lines, in any order, gets the odds of one card.
- That every role on any line of an accepted file appears in its report.
- Printing the list of cards that fill no need, in the file's order, with each name as it was read
  and no raw control character. Drawn files with slips in them are compared with a model.
- That a colon typed for a comma between roles never takes a card out of a limit.
- That every number of redraws up to 1000 is accepted, and that a refusal names the line.
- That the order of a file's lines and roles, their case and their spacing don't change the odds
  that are printed, and that invisible characters and the kind of line break don't change the deck.
- That only needs which really are linked are counted together, or toward the limit of 22 or 12.
- Speed, in test/full_size.sh and the scripts in slow/.

The count is also tested against that model, with up to 10 linked needs, and against independent
counts for 60-card decks. That would catch a mistake in src/hands.stet's own definition.
