# Notes

## Rules that must always hold
1. A hand is playable exactly when some one choice of cards to keep is within every limit and meets
   every need, with no card used twice.
2. How I arrange my file makes no difference. The order of my lines, or of a card's roles, never
   changes the odds, or whether the file is refused. Moving some of a card's copies to a new line at
   the end of the file never changes the report.
3. The odds are exact. Nothing is rounded until it's shown as a percentage, and a percentage never
   says that something is certain or impossible when it isn't.
4. Each redraw is dealt from the whole deck, at the size that my rule gives, and only after every
   earlier hand was bad. Another redraw never lowers my overall chance.
5. A file that can't be understood is refused with the reason, and gets no odds.
6. A deck of several dozen cards is answered quickly, even if no two cards are alike, or else is
   refused at once for its linked needs.
7. The report accounts for my whole file. Every role on any line appears in it. Every card in my
   deck either can fill a need or is in the list of those that fill none, and never both.
8. Adding or tightening a limit never raises an attempt's chance of a playable hand.

## Other rules

### Reading the file
- A line ends with a line feed, a carriage return or both, or with another of Unicode's line breaks:
  a vertical tab, a form feed, U+0085, U+2028 or U+2029.
- Invisible characters, such as a zero-width space, a direction mark or an emoji's variation
  selector, are ignored anywhere in the file. The tags that tell two flag emoji apart are kept.
- Roles that are only alike, such as with a straight and a curly apostrophe, are different roles.
  Case follows Unicode's default rules, so Turkish ı doesn't match I, and nor does i match İ.
- A role's name can't contain `#`, a comma or a colon. A card's name can, but on a line that has a
  colon, a `#` has to come before the first colon and be followed by a digit. Any other is refused,
  since it looks like the start of a comment. So `card 4 Elf #1 pick: a` is a name and a role.
- A card may have any number of lines, anywhere in the file, and any may have 0 copies. Each is read
  by itself, so a name that has a colon in it needs another after it on every line.
- All of a card's lines that give roles must give the same ones, needed or not, whatever their
  order, case or repeats. That goes for a line with 0 copies too.

### Dealing
- With `shrink`, all of the smaller hand is kept. With `putback`, all of the first hand is kept, and
  then exactly as many cards go back as the rule says, even if they're good.
- A card with two limited roles counts toward both.

### What is and isn't refused
- A need may ask for 0 cards. It's then linked to no other, and a card that can fill it isn't listed
  under "Cards that fill no need".
- A need that no card can fill, that the hand is too small for or that clashes with a limit isn't a
  mistake: its odds are 0.
- `shrink 0` and `putback 0` count as given, so a file can't have both. With any `putback` line, a
  card that has two limited roles is refused, even if it has 0 copies.
- There's no form for unlimited redraws. Up to 1000 are accepted for a deck of any size, however
  long they take, and more are refused before anything is counted.
- A deck isn't refused for its linked needs if the hand is too small for all its needs.

### What a refusal says
- A refusal spells a card's name as its first line does, and a role in lower case.
- A file is refused for its first bad line, such as the first that gives a card different roles.
  If it has none, the order is: no hand size, no need, a rule that can't be dealt, `putback` with a
  card that has two limited roles, a name that hides a limited role, a limit whose role no card has,
  and too many linked needs. So a hidden role is blamed on its card, and not on its limit.
- To find a hidden role, what follows a name's first colon is split at its colons and commas. If a
  whole piece is a limited role, the card's first line is refused, even with 0 copies. So
  `limit 1 slow` allows `card 4 Marsh: Slow Water: land`.
- If several cards have two limited roles, a file with `putback` is refused for the first of them.

### The report
- Under "Cards that fill no need", a card has one row with its total, or none if that's 0. It has
  the spelling and the place of its first line. A limit isn't a need, so a card that has only
  limited roles is listed. The list is left out if it's empty.
- "Roles that nothing needs" lists the roles that are neither needed nor limited, if there are any.
- A listed card's name keeps its case. It has no space at either end, one space for each run of
  white space, and none of the invisible characters that are ignored.
- A control character in a name or a role is shown as U+FFFD.
- A percentage that's halfway between two hundredths rounds up.
- The first attempt has no "first playable" line, since it would repeat the line above it.
