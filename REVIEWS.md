# Reviews

## 2027-01-06, at 7794d0d

**No bug found.** Four gaps that README.md or NOTES.md already names could hurt a user, and are
listed below for the owner to decide.

### What I tried
- 3,000 drawn files, against a separate model that deals every hand and matches cards to needs. They
  had limits, `shrink` or `putback`, up to 10^12 copies, cards split over shuffled lines, and mixed
  case, spacing, accents and line endings. Every fraction and percentage agreed, as did the copies
  listed as filling no need, and which files were refused (952).
- Edges: hands that shrink to nothing or keep nothing, needs and limits of 0, numbers up to 2^56,
  1000 redraws, 23 linked needs, 60 unlinked ones, and a card with 50,000 roles.
- Odd text: colons, `#` and keywords in names, control characters, an empty file, one that isn't
  UTF-8, the same deck twice in one file, and the report piped back in.
- A folder, a link, a missing file, a full disk, and a wrong command line.
- Times for about 50 decks with four limits, including a bridge deck (0.2 s). With a hand of 7, each
  took under a second.

### For the owner to decide, worst first

1. **A role on a later line is given to every copy of the card.** The ticket says that a card has
   the roles of its first line. The program departs from that to keep rule 2, as NOTES.md's open
   question says.

       hand 7
       need 2 land
       card 20 Forest: land
       card 38 Other
       card 2 Other: land

   By the ticket there are 20 lands, and the chance is 75.30%. Someone who is trying two more lands
   means 22, and 81.01%. The program counts 60 lands, and prints 100.00%. It prints that even if the
   last line is `card 0 Other: land`. Should lines that disagree on a card's roles be accepted?

2. **A slip on a later line is in neither of the report's lists.** Before repeated lines were
   accepted, both of these files were refused.

       hand 7
       need 1 ally
       card 4 Goku: ally
       card 4 Goku: Black
       card 52 Other

   "Goku: Black" is meant as another card, and lacks its closing colon, so 4 allies and 39.95% were
   meant. The program counts 8 allies and prints 65.36%, and "Black" is nowhere in the report.
   Likewise, `card 2 Elf: land, atacker` below `card 2 Elf: land` loses the attackers, and "atacker"
   isn't under "Roles that nothing needs", as it would be on the first line. The only sign of either
   slip is the number of cards that can fill the need. Should an ignored role be shown, or refused?

3. **A slip that hides a limited role raises the odds, and the card isn't listed.** README.md warns
   only of slips that lower the odds, and says to look under "Cards that fill no need".

       hand 7
       need 2 land
       limit 1 slow
       card 16 Forest: land
       card 8 Marsh: slow: land
       card 36 Other

   With the comma that was meant after "slow", the chance is 62.55%. The program reads a land called
   "Marsh: slow", and prints 85.73%. The only sign is the limit's "0 cards in the deck", which would
   be easy to miss if other cards were slow too. Should the report show how each card was read?

4. **With four limits, memory runs short long before 22 linked needs.** Take `hand N`, the needs
   `need 1 r0` to `need 1 r(N-1)`, and the limits `limit 5 x0` to `limit 5 x3`. For c from 0 to 59,
   card c has one copy, and the roles r(c mod N), r((c + 1 + c div N) mod N) and x(c mod 5).
   N = 12 takes 22 s and 2.5 GB. N = 14 is accepted too, and I stopped it at 14 GB, after 112 s with
   no answer. Few players would write such a file, but rule 6 promises a quick answer for 60 cards.
   Should it be refused, as 23 linked needs are?
