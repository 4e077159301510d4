# Opening Hand Odds

`hand-odds` tells a card game player how often a deck deals a playable opening hand. You describe
your cards, what a hand needs and your game's redraw rule in a text file, and it prints the exact
chance at each attempt and overall. A card that can fill several roles fills only one in any hand.

To build it and run the example, type this in the project's folder:

    stet build -o tmp/hand-odds
    tmp/hand-odds examples/forest.deck

That deck file is:

    # Seven cards, with two redraws that are each one card smaller.
    hand 7
    redraws 2
    shrink 1

    need 2 resource
    need 1 cheap attacker

    card 20 Forest: resource
    card 4 Grove Elf: resource, cheap attacker
    card 8 Young Wolf: cheap attacker
    card 28 Everything else

And its report is:

    Deck: 60 cards

    A playable hand needs
      2 resource        24 cards can fill this
      1 cheap attacker  12 cards can fill this

    Cards that fill no need
      28 Everything else

    Attempt 1: 7 cards
      This hand is playable         66.74%  715972/1072797

    Attempt 2: 6 cards
      This hand is playable         54.69%  13689119/25031930
      It's the first playable one   18.19%  139560568205/767262268806

    Attempt 3: 5 cards
      This hand is playable         40.00%  182045/455126
      It's the first playable one    6.03%  7017225393502175/116400335784199852

    Overall
      Some hand is playable         90.96%  105873977314134937/116400335784199852
      No hand is playable            9.04%  10526358470064915/116400335784199852

"This hand is playable" is the chance for a hand of that size, once it's dealt. "It's the first
playable one" also requires every earlier hand to be bad. A chance that would round to 0% or 100%,
and isn't exactly that, shows as `<0.01%` or `>99.99%`.

Give `-` as the file to read standard input. The exit code is 1 if the deck is refused, 2 for a
wrong command line or a failure to read or write, and 102 if there isn't enough memory.

## The deck file

| Line | Meaning |
|-|-|
| `card N NAME: ROLE, ROLE` | The deck has N copies of a card, and each can fill any one of these roles. |
| `card N NAME` | The deck has N cards with no role. |
| `need N ROLE` | A playable hand gives N cards to this role. A file has at least one need. |
| `limit N ROLE` | A playable hand keeps at most N cards that have this role. N may be 0. |
| `hand N` | The first hand has N cards. This is required. |
| `redraws N` | A bad hand may be shuffled back and replaced N times, at most 1000. The default is 0. |
| `shrink N` | Each new hand has N fewer cards than the last. The default is 0. |
| `putback N` | In place of `shrink`: each new hand is dealt at full size, and you keep N fewer cards than the last time. |
| `# …` | A comment, on a line of its own. |

Lines may come in any order. Names and roles may contain spaces, and their case doesn't matter. The
roles follow a line's last colon, so if a card has a colon in its name and no role, end its line
with another colon.

**A card may have several lines.** All the `card` lines with the same name are one card, and their
copies add up. A line with no roles takes the card's roles from its other lines.

**A limit counts every kept card that has its role,** whichever need the card fills, or none. A role
may be both needed and limited, so `need 2 land` and `limit 4 land` ask for 2 to 4 lands. To exempt
a card from a limit, put the limit on a role of its own, and leave that role off the card.

**With `putback`, you choose which cards to keep** after you've seen them. The hand is playable if
some one choice is within every limit and meets every need. A card that's put back fills no need,
and counts toward no limit.

## What's refused

A refused file gets no odds. The message gives the reason, and the line if one is at fault. The
program refuses a file that:
- isn't UTF-8 text, has a line that fits none of the forms above, or has a number that's too large;
- has a comment at the end of a line, except on a `card` line with no colon, where it's part of
  the name;
- has no `hand` line, or no `need` line;
- gives a setting, a role's need or a role's limit twice;
- has a first hand of 0 cards, or of more cards than the deck;
- has more than 1000 redraws, or a redraw that would deal or keep fewer than 0 cards;
- has both `shrink` and `putback`, or has `putback` and a card with two limited roles;
- gives a card different roles on two lines. Give the copies that differ a name of their own;
- has more than four limits, or a limit whose role is on no `card` line. A card with 0 copies is
  enough, so you can still try the deck without it;
- has a limited role after a colon in a card's name, as `card 8 Marsh: slow: land` does with
  `limit 1 slow`. Put a comma between the roles, or retype the name without its colon;
- has too many linked needs, as [Speed](#speed) explains.

## Slips that can still give wrong odds

A name or a role may be almost any text, so some slips make a good file with another meaning. The
top of the report shows how yours was read, so check its numbers of cards and its lists.
- **A missing or extra colon makes a role part of a name.** `card 4 Island land` is a card called
  "Island land" that has no role, and a full-width colon does the same. In
  `card 4 Island: land, cost:1` the only role is "1". Look under "Cards that fill no need".
- **A misspelled role is another role.** Look for it after "Roles that nothing needs".
- **A card that loses a limited role raises the odds,** as `card 8 Marsh, slow: land` does. Check
  each limit's number of cards.
- **Cards that share a name share their roles.** `card 38 Other` with `card 2 Other: land` is 40
  lands, and not 2.

## Speed

The program doesn't go through the hands, and src/counting.stet explains what it does instead. Its
time depends mostly on how many needs are *linked* to each other by cards that can fill more than
one. If some attempt puts cards back, needs whose cards share a limited role are linked too. Each
linked need doubles the time and the memory, and each limit multiplies them.

| A deck of 60 cards, with | Time | Memory |
|-|-|-|
| 6 linked needs, three limits and a hand of 7 | 0.01 s | under 40 MB |
| one need, a hand of 7 and 1000 redraws | 0.3 s | under 40 MB |
| 16 linked needs and a hand of 16 | 0.3 s | 60 MB |
| 3 unlinked needs, four limits of 16 and a hand of 25 | 3 s | 230 MB |
| 12 linked needs, four limits of 5 and a hand of 12 | 12 s | 2.4 GB |
| 22 linked needs and a hand of 22 | 35 s | 5.2 GB |

More than 22 linked needs are refused. With four limits that are each below the first hand's size,
more than 12 are refused.

A deck that's accepted can still run out of memory. We estimate that this starts at about 20 linked
needs with one limit, and at about 15 with three. Fewer needs are enough if the hand and the limits
are large, even with four limits and 12 needs or fewer.

## What's proved, and what's tested

`stet prove --thorough` checks the proofs, and `stet test --thorough --scripts` runs the tests.

These are proved for a deck of any size, as the program read it:
- **The count of playable hands is exact.** It's the number that you'd get by dealing every hand,
  and looking for one choice of cards to keep that's within every limit and meets every need, with
  no card used twice. src/hands.stet defines that number, and src/lemmas/ has the proof.
- The order of the cards, a card's roles, the needs and the limits never changes that count.
- There's one attempt more than there are redraws. Each deals and keeps as many cards as the rule
  says, and its chance is its playable hands, out of all the hands of that size in the whole deck.
- The chance of being the first playable hand and the overall chance are exact.
- Another redraw never lowers the overall chance. For the same cards with the same roles, adding or
  tightening a limit never raises an attempt's chance.
- A percentage is the exact chance, rounded to the nearest hundredth. It's 0 or 100 only if the
  chance is exactly that.
- The cards that are picked for "Cards that fill no need" are just those that have a copy and can
  fill no need, in the deck's order.
- The code that writes the report is given the deck's exact odds, and a refused file gets no report.
- A deck is refused for its linked needs only if it has more than 22 needs and a hand of more than
  22 cards, or else four limits and more than 12 of each. More than 22 needs are never counted
  together, and nor are more than 12 together with four limits.
- Odds are never worked out for more than 1000 redraws, more than four limits, a limit whose role no
  card has, a hand that's larger than the deck, or a `putback` above 0 with a card that has two
  limited roles.
- Adding a line to a card adds up the copies, keeps the card's spelling and any roles that it has,
  and changes no other card. If the line gives roles, the card then has just those. The step is
  refused only if the two give different roles, or the deck is too large.

The proofs don't rule out a crash, a long wait or running out of memory. They rely on the claims of
Stet's own libraries. That a fraction keeps its value when it's reduced is checked on every run.

These are only tested:
- **Your file is read as this page describes.** That includes giving each line to the right card,
  ignoring order, case and spacing, and refusing a bad file with the right reason and line.
- **The report's text is right.** Each number is on the right line and in lowest terms, and every
  role and every card that fills no need is shown. Random decks of up to 10 cards are compared with
  a slow model that deals every hand, which would also catch a mistake in src/hands.stet.
- **The rule on linked needs counts the right things:** only needs that really are linked, and only
  limits that a hand could break.
- **Large decks are quick, and get known answers.** test/full_size.sh checks that, and so do the
  scripts in slow/, which you run by hand with the built program's full path in `PROGRAM`.
