# Notes

## Rules that must always hold
1. A hand is playable exactly when some one choice of cards to keep is within every limit and meets
   every need, with no card used twice.
2. How I arrange my file makes no difference. The order of my lines, or of a card's roles, never
   changes the odds, or whether the file is refused. Moving some of a card's copies to a new line at
   the end of the file never changes the report.
3. The odds are exact. Nothing is rounded until it's shown as a percentage, and a percentage never
   says that something is certain or impossible when it isn't.
4. Each redraw is dealt from the whole deck, at the size that my rule gives, and only after every
   earlier hand was bad. Another redraw never lowers my overall chance.
5. A file that can't be understood is refused with the reason, and gets no odds.
6. A deck of several dozen cards is answered quickly, even if no two cards are alike, or else is
   refused at once for its linked needs.
7. The report accounts for my whole file. Every role on any line appears in it. Every card in my
   deck either can fill a need or is in the list of those that fill none, and never both.
8. Adding or tightening a limit never raises an attempt's chance of a playable hand.

## Other rules

### Reading the file
- A line ends with a line feed, a carriage return or both, or with another of Unicode's line breaks:
  a vertical tab, a form feed, U+0085, U+2028 or U+2029.
- Invisible characters, such as a zero-width space, a direction mark or an emoji's variation
  selector, are ignored anywhere in the file. The tags that tell two flag emoji apart are kept.
- Roles that are only alike, such as with a straight and a curly apostrophe, are different roles.
  Case follows Unicode's default rules, so Turkish ı doesn't match I, and nor does i match İ.
- A role's name can't contain `#`, a comma or a colon. A card's name can, but on a line that has a
  colon, a `#` has to come before the first colon and be followed by a digit. Any other is refused,
  since it looks like the start of a comment. So `card 4 Elf #1 pick: a` is a name and a role.

### What is and isn't refused
- A need may ask for 0 cards. It's then linked to no other, and a card that can fill it isn't listed
  under "Cards that fill no need".
- A line with 0 copies has to agree on its card's roles too.
- A need that no card can fill, that the hand is too small for or that clashes with a limit isn't a
  mistake: its odds are 0.
- The first hand has at least 1 card, and no more than the deck. Redraws may shrink it to 0 cards,
  or keep 0 cards, but a rule that would go below 0 is refused.
- More than 1000 redraws are refused at their line, before anything is counted. There's no form for
  unlimited redraws. Up to 1000 are accepted for a deck of any size, however long they take.
- A deck isn't refused for its linked needs if the hand is too small for all its needs.

### What a refusal says
- A refusal spells a card's name as its first line does, and a role in lower case.
- A name that hides a limited role, and then a limit whose role no card has, are refused only if no
  line is refused for another reason. So a hidden role is blamed on its card, and not on its limit.
- If several cards have two limited roles, a file with `putback` is refused for the first of them.

### The report
- A listed card's name keeps its case. It has no space at either end, one space for each run of
  white space, and none of the invisible characters that are ignored.
- A control character in a name or a role is shown as U+FFFD.
- A percentage that's halfway between two hundredths rounds up.
- The first attempt has no "first playable" line, since it would repeat the line above it.
