# Opening Hand Odds

`hand-odds` gives the exact chance that a deck deals a playable opening hand, allowing for redraws
and for cards that can fill several roles.

    stet build -o tmp/hand-odds
    tmp/hand-odds examples/forest.deck

That deck file is:

    # Seven cards, with two redraws that are each one card smaller.
    hand 7
    redraws 2
    shrink 1

    need 2 resource
    need 1 cheap attacker

    card 20 Forest: resource
    card 4 Grove Elf: resource, cheap attacker
    card 8 Young Wolf: cheap attacker
    card 28 Everything else

And its report is:

    Deck: 60 cards

    A playable hand needs
      2 resource        24 cards can fill this
      1 cheap attacker  12 cards can fill this

    Attempt 1: 7 cards
      This hand is playable         66.74%  715972/1072797

    Attempt 2: 6 cards
      This hand is playable         54.69%  13689119/25031930
      It's the first playable one   18.19%  139560568205/767262268806

    Attempt 3: 5 cards
      This hand is playable         40.00%  182045/455126
      It's the first playable one    6.03%  7017225393502175/116400335784199852

    Overall
      Some hand is playable         90.96%  105873977314134937/116400335784199852
      No hand is playable            9.04%  10526358470064915/116400335784199852

"This hand is playable" is the chance for a hand of that size, once it's dealt. "It's the first
playable one" also requires every earlier hand to be bad. A chance that would round to 0% or 100%,
and isn't exactly that, shows as `<0.01%` or `>99.99%`.

Give `-` as the file to read standard input. The exit code is 1 if the deck is refused, 2 for a
wrong command line or a failure to read or write, and 102 if there isn't enough memory.

## The deck file

| Line | Meaning |
|-|-|
| `card N NAME: ROLE, ROLE` | The deck has N copies of a card, and each can fill any one of these roles. |
| `card N NAME` | The deck has N cards with no role. |
| `need N ROLE` | A playable hand gives N cards to this role. A file has at least one need. |
| `hand N` | The first hand has N cards. This is required. |
| `redraws N` | A bad hand may be shuffled back and replaced N times. The default is 0. |
| `shrink N` | Each new hand has N fewer cards than the last. The default is 0. |
| `# …` | A comment, on a line of its own. |

Lines may come in any order. Names and roles may contain spaces, and their case doesn't matter. The
roles follow a line's last colon, so if a card has a colon in its name and no role, end its line
with another colon. The report lists any role that nothing needs, which helps to spot a misspelling.

## Speed

The count doesn't go through the hands, and src/counting.stet explains what it does instead. Its
time depends mostly on how many `need` lines are linked to each other by cards that they share. With
60 different cards, 7 such needs take under a millisecond, 12 take 0.02 s, 16 take 0.6 s and 20 take
13 s. The most that it accepts is 22, which takes about a minute and 5 GB.

## What's proved, and what's tested

Proved:
- Given each attempt's chance, the chance of being the first playable hand and the overall chance
  are exact, and another redraw never lowers the overall chance.
- There's one attempt more than there are redraws, and the hand sizes follow the rule.
- The number in a percentage is the exact chance, rounded to the nearest hundredth. It's 0 or 100
  only if that's exact.
- No report is printed for a file that the parser refused.

Checked on every run: a count of playable hands is between none and all of them, and reducing a
fraction leaves no remainder.

Only tested:
- **The count of playable hands.** It's compared with dealing every hand and trying every assignment
  for small decks, and with independent counts for 60-card decks. Shuffling the order of cards,
  roles and needs doesn't change it.
- Reading the file, finding each attempt's chance from the counts, reducing fractions to lowest
  terms, and the text of the report.
- Speed, in test/full_size.sh and slow/most_linked_needs.sh.
