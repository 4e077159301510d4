# Reviews

## 2027-01-06, at 7794d0d

**No bug found.** Four gaps that README.md or NOTES.md already names could hurt a user, and are
listed below for the owner to decide.

### What I tried
- 3,000 drawn files, against a separate model that deals every hand and matches cards to needs. They
  had limits, `shrink` or `putback`, up to 10^12 copies, cards split over shuffled lines, and mixed
  case, spacing, accents and line endings. Every fraction and percentage agreed, as did the copies
  listed as filling no need, and which files were refused (952).
- Edges: hands that shrink to nothing or keep nothing, needs and limits of 0, numbers up to 2^56,
  1000 redraws, 23 linked needs, 60 unlinked ones, and a card with 50,000 roles.
- Odd text: colons, `#` and keywords in names, control characters, an empty file, one that isn't
  UTF-8, the same deck twice in one file, and the report piped back in.
- A folder, a link, a missing file, a full disk, and a wrong command line.
- Times for about 50 decks with four limits, including a bridge deck (0.2 s). With a hand of 7, each
  took under a second.

### For the owner to decide, worst first

1. **A role on a later line is given to every copy of the card.** The ticket says that a card has
   the roles of its first line. The program departs from that to keep rule 2, as NOTES.md's open
   question says.

       hand 7
       need 2 land
       card 20 Forest: land
       card 38 Other
       card 2 Other: land

   By the ticket there are 20 lands, and the chance is 75.30%. Someone who is trying two more lands
   means 22, and 81.01%. The program counts 60 lands, and prints 100.00%. It prints that even if the
   last line is `card 0 Other: land`. Should lines that disagree on a card's roles be accepted?

2. **A slip on a later line is in neither of the report's lists.** Before repeated lines were
   accepted, both of these files were refused.

       hand 7
       need 1 ally
       card 4 Goku: ally
       card 4 Goku: Black
       card 52 Other

   "Goku: Black" is meant as another card, and lacks its closing colon, so 4 allies and 39.95% were
   meant. The program counts 8 allies and prints 65.36%, and "Black" is nowhere in the report.
   Likewise, `card 2 Elf: land, atacker` below `card 2 Elf: land` loses the attackers, and "atacker"
   isn't under "Roles that nothing needs", as it would be on the first line. The only sign of either
   slip is the number of cards that can fill the need. Should an ignored role be shown, or refused?

3. **A slip that hides a limited role raises the odds, and the card isn't listed.** README.md warns
   only of slips that lower the odds, and says to look under "Cards that fill no need".

       hand 7
       need 2 land
       limit 1 slow
       card 16 Forest: land
       card 8 Marsh: slow: land
       card 36 Other

   With the comma that was meant after "slow", the chance is 62.55%. The program reads a land called
   "Marsh: slow", and prints 85.73%. The only sign is the limit's "0 cards in the deck", which would
   be easy to miss if other cards were slow too. Should the report show how each card was read?

4. **With four limits, memory runs short long before 22 linked needs.** Take `hand N`, the needs
   `need 1 r0` to `need 1 r(N-1)`, and the limits `limit 5 x0` to `limit 5 x3`. For c from 0 to 59,
   card c has one copy, and the roles r(c mod N), r((c + 1 + c div N) mod N) and x(c mod 5).
   N = 12 takes 22 s and 2.5 GB. N = 14 is accepted too, and I stopped it at 14 GB, after 112 s with
   no answer. Few players would write such a file, but rule 6 promises a quick answer for 60 cards.
   Should it be refused, as 23 linked needs are?

## 2027-01-06, at 2ba0a7b

**One bug found, in speed.** I found no wrong odds. The last review's four gaps are still open.

### The bug

**With four limits and a large hand, a 60-card deck takes minutes, though it has only three needs
and no card fills two of them.** This script writes the file:

    echo 'hand 25'
    printf 'need 4 r%s\n' 0 1 2
    printf 'limit 16 x%s\n' 0 1 2 3
    for c in $(seq 0 59); do
      printf 'card 1 C%s: r%s' $c $((c % 3))
      for i in 0 1 2 3; do [ $((c >> i & 1)) = 0 ] || printf ', x%s' $i; done
      echo
    done

It should be answered in seconds. SPEC.md asks for counting that "stays quick for decks of several
dozen cards", and so does rule 6 of NOTES.md. The program took 111 s, printing nothing meanwhile,
and then gave the right answer, 94.63% or 49128837053261503/51915437974328292. A separate count
gave that fraction in 1 s. The program itself takes only 7 s if the file also has
`card 1 Joker: r0, r1, r2`, although README.md says that it's linked needs that make it slow.

| Hand | Each need | Each limit | The program | The separate count |
|-|-|-|-|-|
| 20 | 3 | 14 | 57 s | 0.3 s |
| 25 | 4 | 16 | 111 s | 1 s |
| 30 | 5 | 18 | 200 s | 3 s |

The first and last rows were timed beside two other runs, on four cores. This isn't the last
review's gap 4, which has 12 or more linked needs and fills memory. These runs stay under 200 MB.

It takes a hand that few games deal, or a player who asks about the top third of the deck. With a
hand of 7 and limits of 5, the same cards take 0.1 s. But playing cards show it too: two packs, with
a limit of 13 on each suit, a hand of 27 as in Guandan, and needs for 6 low, 6 middle and 6 high
cards, take 35 s. Adding `redraws 1` and `putback 1` gives the same first attempt in 2 s.

### What else I tried
- 3,000 drawn files, against builds of earlier commits. All got the output and exit code that they
  got at a46bfd1 (rule 11), and the 1,500 with no limit or `putback` got the report of 8465550
  (rule 9). Moving copies to new last lines changed none of them (rule 10).
- 7,941 lines of odds, with up to 1000 redraws and fractions of up to 15,000 characters, against
  exact fractions worked out separately. All were in lowest terms, and rounded rightly.
- A named pipe and standard input that arrive in pieces, pipes that don't block, a slow reader,
  closed input or output, odd file names, and the report appended to its own deck file.
- UTF-16, Latin-1, NUL bytes, a file cut short, flag emoji, ligatures and comments after a line.
- 200,000 different cards, 300 unlinked needs, and a whole deck dealt and put back a card at a time.
  Each took under a second.

### For the owner to decide, worst first

1. **More on the last review's gap 1: a limited role on one printing goes to every copy.**

       hand 7
       need 2 land
       limit 1 foil
       card 20 Forest: land
       card 36 Other
       card 4 Forest: land, foil

   By the ticket no card is a foil, and the chance is 85.73%. The program counts 24 foils, and
   prints 0.00%. An export with a line for each printing could well look like this.

2. **A misspelled limit is accepted, and raises the odds.** NOTES.md says that a limit whose role no
   card has isn't a mistake. With `hand 7`, `need 2 land`, and 24 lands in 60 cards, `limit 4 land`
   gives 77.46%, and `limit 4 lands` gives 85.73%. The only sign is "0 cards in the deck". A
   misspelled need gives 0%, and can't be missed. Should the report warn of such a limit?

3. **More on the last review's gap 4: one ordinary pack of 52 cards reaches it.** Give each card its
   rank and suit as roles, with `need 1` for each rank and `limit 4` for each suit. With `hand 14`,
   `redraws 1` and `putback 1`, it takes 31 s and 5 GB, against 0.02 s with `shrink 1`. With
   `hand 16` and `redraws 3`, I stopped it at 6 GB, with no answer.
