# Reviews

## 2027-01-07, of 121c880 (whole eggs)

### What was tried
- About 200 marks and short methods in the built program, scaled with its keys and read from the saved card: the names of eggs, portions, reserves, twins, ranges, times, temperatures and cookbook wording.
- 160,000 generated methods that divide and reserve, mostly eggs, and 150,000 of jumbled words. None panicked. In the first set no amount was 0, and a count such as 1½ eggs came only after a reserve. 1,000 divided ranges of eggs took under a second.
- 30,000 generated methods with no eggs, against the program from before the ticket. Only one differed, which had shown a 0.
- A file with CRLF, one with control characters, one cut short, one replaced while open, a linked recipe, a linked card, pasting, undo, and 16,000 random keys on screens from 1 by 1 up. No saved text was lost, and nothing crashed.

### Bugs, worst first
Each recipe begins "Serves 4". None gets a notice, unless that's said.

**1. "1 large or 2 small" is half scaled.**
- Input: `Chop [1 large or 2 small onions].` at 8.
- Right: both counts doubled, or the mark flagged, as `[1 large onion or 2 small onions]` is. README.md says that a count straight after "or" is flagged, and rule 8 of NOTES.md says that an amount is scaled whole or I'm told.
- Seen: "2 large or 2 small onions", on the list and in the step. A cook with small onions uses half as much as is needed. Likewise `[2 large or 3 medium eggs]` gives "4 large or 3 medium eggs", `[2 fresh or 4 dried bay leaves]` gives "4 fresh or 4 dried bay leaves", and `[1 large (or 2 small) leek]` gives "2 large (or 2 small) leeks".

**2. An ingredient is listed by its first adjective alone, and is added to others that share it.**
- Input: `Beat [2 medium to large eggs]. Chop [1 medium to large onion].` at 4 and at 5.
- Right: two items, the eggs and the onion, with 3 eggs at 5, or else a notice. NOTES.md does say that a name ends at "to" or a comma. But its rules 5 and 14 say that every ingredient is named on the card or has a notice, and the ticket rounds eggs "whatever words describe" them.
- Seen: the whole list is "3 medium, divided". At 5 it's "3¾ medium, divided", and the step reads "Beat 2½ medium to large eggs. Chop 1¼ mediums to large onion."
- Also: `Rub in [100 g cold, unsalted butter]. Add [50 g cold, cooked rice].` lists only "150 g cold, divided". `[200 g ready to roll icing]` and `[100 g ready to eat apricots]` list as "300 g ready, divided". `[3 organic, free-range eggs]` at 3 lists "2¼ organic".

**3. A grade in parentheses is scaled as if it were an amount.**
- Input: `Brown [1 lb ground beef (80/20)].` at 8.
- Right: "2 lb ground beef (80/20)", or a notice. 80/20 is the lean and the fat, and rule 11 says that scaling changes none of my other words.
- Seen: "2 lb ground beef (8)", on the list and in the step, so the card no longer says what to buy. `[1 lb shrimp (16/20)]` gives "2 lb shrimp (1½)", and `[500 g flour (550)]` gives "1 kg flour (1100)". Even at 4, two marks of that beef list as "2 lb ground beef (8), divided".

**4. Eggs by the dozen or by volume are rounded to whole dozens, pints or spoons, in some spellings.**
- Input: `Add [1 doz eggs].` at 5 and at 6.
- Right: "1¼ doz eggs" and "1½ doz eggs", as before the ticket, which says that eggs by volume or by the dozen are as today. README.md asks for "of" after a measure that it doesn't list, but warns only of a wrong ending.
- Seen: "1 doz eggs" at 5, which is 12 for 15, and "2 doz eggs" at 6, which is 24 for 18. `[1 pt egg whites]` at 6 is "2 pt", and was 1½. `[2 fluid ounces egg whites]` at 5 is 3, and was 2½. `[a half-dozen eggs]` and `[1 dessertspoon beaten egg]` both stay at 1 for 5.

**5. Some counts of eggs still come out as fractions.**
- Input: `Add [1 egg room temperature].` at 6.
- Right: 2 eggs, by the ticket and rule 17. The plural, `[3 eggs room temperature]`, is rounded.
- Seen: "1½ egg room temperatures". `[1 egg yolk only]` at 6 is "1½ egg yolk onlies". At 3, `[3 eggs; beaten]`, `[3 eggs(large)]` and `[3 large eggs*]` all have 2¼.

**6. The five of "five spice" is scaled.**
- Input: `Add [five spice powder].` at 8.
- Right: "five spice powder", with no amount. NOTES.md says that this five is part of the name.
- Seen: "10 spice powder". `Add [1 tsp five spice]. Rub in [the five spice].` reads "Rub in the 10 spice", and is wrongly flagged as being in another kind of unit, even at 4.

### For the owner to decide
README.md or NOTES.md allows each of these, but a cook could be hurt by it.
- **A small share of egg can grow to a whole one, at the cost of the main share.** `Beat [4 eggs]. Set aside [an eighth of the eggs] for glazing. Mix in [the remaining eggs]. Brush with [the reserved egg].` at 2 gives the glaze 1 egg for ¼, and the dough 1 for 1¾. The ticket says that a count under one is as today. This is the second open question in NOTES.md, whose example moves far less, and no proof limits the move.
- **The list can still ask for part of an egg.** `Take [2 eggs]. Add [1 egg].` at 3 lists "2¾ eggs". This is the first open question.
- **Separate eggs all round the same way.** Three marks of `[1 egg]` list 6 eggs at 6, for 4½, and 3 eggs at 5.
- **A halved range can lose its low end.** `Take [2-3 eggs]. Beat [1 of the eggs]. Add [the remaining eggs].` at 2 asks for 2 eggs, where the exact range is 1 to 1½.
- **Whites and yolks can disagree.** `Beat [3 egg yolks] and [3 whites].` at 3 gives 2 yolks and "2¼ whites".
- **A notice of too much doesn't match the eggs that are shown.** `Take [3 eggs]. Beat [4 of the eggs].` at 2 reads "Take 2 eggs. Beat 2 of the eggs.", and says that this takes ½ more than remains.
- **A shortened name can find a different food.** After `[200 ml chicken stock]` alone, `[half the chicken]` is half of the stock. After `[3 egg yolks]` alone, `[2 of the eggs]` takes yolks.
