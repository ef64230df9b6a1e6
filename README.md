# Recipe written as steps

This is a recipe editor for home cooks, which runs in a terminal. You write the method in ordinary sentences, and put each ingredient in square brackets. The editor builds the shopping list as you type, and works out portions such as "half the butter". It tells you if you use more than you have, or set something aside and forget it. It can then scale the recipe for more or fewer people, and save a clean card to cook from.

## Try it
Save this recipe as pancakes.txt, in the project's folder:

    # Pancakes
    Serves 4

    Whisk [200 g flour], [2 eggs] and [400 ml milk] into a batter.
    Melt [40 g butter], and stir [half the butter] into the batter.
    Fry in [the remaining butter] for 2 minutes on each side.

Build the program, and open the recipe:

    stet build
    tmp/main pancakes.txt

Press Tab to see the card, and press `+` twice to go from 4 servings to 6. Then press `s` to save and `q` to quit. Your recipe is still as you wrote it, and beside it is pancakes.card.txt:

    Pancakes
    ========
    Serves 6

    Ingredients
    -----------
    - 300 g flour
    - 3 eggs
    - 600 ml milk
    - 60 g butter, divided

    Method
    ------
    1. Whisk 300 g flour, 3 eggs and 600 ml milk into a batter.

    2. Melt 60 g butter, and stir half the butter (30 g) into the batter.

    3. Fry in the remaining butter (30 g) for 2 minutes on each side.

There's a longer recipe in examples/plum-crumble.txt, which also sets things aside.

## What you can rely on
It's proved that the portions of an ingredient add up exactly to its total, and that a portion is refused if it's more than remains of the amount that it comes from. It's also proved that scaling changes nothing outside your brackets, and that going back to the original servings brings back your original amounts. Eggs aside, each rounded amount is checked to be near the exact one before it's shown.

Understanding your words is only tested, and all of those proofs depend on it. Choosing which amount a portion comes from, writing the card and drawing the screen are only tested too. Unusual wording can give a wrong answer with no warning, so read the card before you cook.

The rest of this page is for looking things up:
- Using the editor: [Keys](#keys) and [Saving](#saving)
- What to write: [Writing a recipe](#writing-a-recipe), [Names](#names), [Amounts](#amounts), [Portions and mixtures](#portions-and-mixtures), [Setting things aside](#setting-things-aside) and [Eggs](#eggs)
- What can go wrong: [Known limits](#known-limits) and [The proofs and tests in full](#the-proofs-and-tests-in-full)

## Keys
| Key | What it does |
|-|-|
| Tab | switches between the editor and the card |
| Esc | on the card: goes back to the editor |
| `+`, `=` or Right | on the card: one more serving |
| `-` or Left | on the card: one fewer |
| `0` | on the card: the original servings |
| Ctrl-S, or `s` on the card | saves the recipe and its card |
| Ctrl-Z, Ctrl-R | undo and redo |
| Page Up, Page Down | scroll the shopping list |
| Ctrl-Q or Ctrl-C, or `q` on the card | quits, and asks first if there are changes |

## Saving
Name a new file to start a recipe, or none to use recipe.txt. Saving writes the recipe as you typed it, and beside it the card for the chosen servings, such as plum-crumble.card.txt. Only ".txt" is dropped from the name, so the card of pie.v2 is pie.v2.card.txt, but pie and pie.txt share one. Each save replaces the card, with any changes that you made to it by hand. A card has ordinary permissions, even if its recipe is private.

## Writing a recipe
The first line that begins with `#` is the title, and the first like `Serves 4` or `Makes 12 buns` gives the servings. It may be a range, as in `Serves 4-6` or `Makes 12 to 16 buns`, whose first number is the servings. The numbers have to be whole, and the line can have no other, so `Serves 6-4`, `Makes 1½ litres` and `Makes 20 cm cake` don't count. Every other line is a step.

| Write | To |
|-|-|
| `[100 g of butter]`, `[1½ cups flour]`, `[an egg]`, `[salt]` | put it on the list |
| `[1 lb 2 oz beef]`, `[1 cup plus 2 tbsp milk]`, `[1 and 1/2 cups milk]`, `[a cup and a half of milk]` | give one amount in two parts |
| `[225g/8oz butter]`, `[1 cup (120 g) flour]`, `[8 thighs (about 1 kg)]` | give a twin, which is one amount in two measures |
| `[2-3 cloves garlic]`, `[1 or 2 chillies]`, `[400 to 600 g beef]` | give a range |
| `[1 heaped tbsp flour]`, `[1 packed cup brown sugar]` | use a measure that's never converted |
| `[1 onion, chopped]`, `[1 onion finely chopped]` | add a note, which isn't listed |
| `[a 400 g can of tomatoes]`, `[a 3 cm piece of ginger]` | count something of a size, as in "2 x 400 g cans" |
| `[half the sugar]`, `[half sugar]`, `[two thirds of the milk]`, `[50 g of the sugar]` | take a portion of an amount that you gave earlier |
| `[1 of the potatoes]` | take that many, which may scale to "½ of one of the potatoes" |
| `[the remaining flour]`, `[half the remaining flour]`, `[the other two eggs]` | take from what's left |
| `[the remaining two thirds of the sugar]`, `[the last third of the sugar]` | take that share of the total from what's left |
| `[half of 200 g sugar]` | give the total and take a portion at once |
| `[the butter]` | mention it again, and take nothing |
| `[butter]` | add some more, which is listed as "+ extra" |
| `[half the flour mixture]`, `[the remaining flour mixture]` | take a share of what the flour went into, with no amount shown |
| `set aside [50 g of the sugar]`, `melt [100 g butter] and set aside` | be reminded until it's used again |
| `add [150 g of the cheese] and set the rest aside` | set aside what's left, as if you'd marked `[the remaining cheese]` |
| `[the reserved sugar]`, `[half the reserved sugar]` | use what you set aside |
| `[the melted butter]`, `[half the melted butter]` | do the same, if you said to melt it as you set it aside |

What's between a pair of brackets is called a mark. A mark that's flagged is underlined, and has a notice under "To check". Your words are read by short lists of English words, which the next sections give, so unusual wording can be missed.

## Names
**A shortened name** may be any unbroken run of whole words from an earlier one, as "the chicken" is from "boneless chicken thighs". If it fits two ingredients, and is the exact name of neither, the mark is flagged and takes nothing. So is a mark with no name, such as `[the rest]`. Leave out a size that begins the name, and write `[the ginger]`, since the 3 cm of `[the 3 cm piece of ginger]` is read as an amount.

**With both peppers and pepper,** `[the pepper]` is flagged. Write `[the peppers]` for the vegetable, even if there's one, and give the spice a name of its own, such as "black pepper".

**A comma or "to"** begins a note, as in `[100 ml milk, warm]`, unless only describing words come before it, as in `[100 g cold, unsalted butter]`, `[2 medium to large eggs]` or `[200 g ready to roll icing]`. After any other word it ends the name with no notice, so `[100 g dark, bitter chocolate]` is listed as "100 g dark". Leave that comma out. The describing words are:
- large, extra-large, small, medium, big, extra, mini, jumbo, thick, thin, whole, fresh, frozen, ripe, lean, boneless, skinless, bone-in, skin-on and free-range
- cold, ice-cold, cool, warm, hot, lukewarm, plain, good, good-quality, organic, ready, firm, raw, salted and unsalted
- a size such as "3 cm", a word such as "heaped" or "packed", the word after such a "to", and the words of preparation below

**Words of preparation** at the end of a name are a note. Put a comma before any that aren't here, or they're listed as part of the name, and the wrong word may be made plural, or none. These are known:
- baked, beaten, blanched, boiled, bruised, chilled, chopped, cleaned, cooked, cooled, cored, cracked, crumbled, crushed, cubed, defrosted, deseeded, deveined, diced, divided, drained, dried, flaked, fried, grated, grilled, ground, halved, hulled, juiced, julienned, mashed, melted, minced, peeled, pitted, poached, pureed, puréed, quartered, rinsed, roasted, scrubbed, seeded, separated, shaved, shelled, shredded, sieved, sifted, skinned, sliced, smashed, snipped, soaked, softened, split, squeezed, steamed, stoned, thawed, toasted, torn, trimmed, warmed, washed, whipped, whisked, zested
- beside one of those: coarsely, diagonally, evenly, finely, freshly, gently, lightly, loosely, roughly, slightly, thickly, thinly, very, well, fine, thin, hard, soft, up, crosswise, lengthways, lengthwise, "and", "&", "or" and "then"
- everything from "cut into" or "cut in" on, or from a word of the first list and "into", as in "sliced into rings"

## Amounts
**These measures are known:**
- g, kg, mg, oz, lb, ml, cl, dl, litre, fl oz, pint, quart, gallon, tsp, tbsp, cup, cm and dozen
- bag, block, bottle, bulb, bunch, can, clove, cube, dash, drop, glass, handful, head, jar, knob, pack, packet, piece, pinch, rasher, sachet, sheet, slice, splash, sprig, stalk, stick and tin
- a spoon or a cup after "heaped", "heaping", "level", "rounded", "scant", "generous" or "packed". Only "firmly", "tightly", "lightly", "loosely", "slightly" or "well" may come between that word and the number

Any other measure needs "of", as in `[1 tub of cream]`. Without it, the last word is taken for the thing that's counted, and you get "2 tub creams".

**A twin** has two different units, one of which may be a bare count. The second measure follows the first's unit after a slash, or stands alone in parentheses before or after the name, perhaps with "about". A weight after a count is for all of them, as in `[8 thighs (1 kg)]`, unless it's a size, as given below. A measured portion may use either measure, and the first that's accepted settles which one all the portions of that amount use. These are flagged, and are neither listed nor scaled:
- three measures, as in `[225g/8oz butter (1 cup)]`, or the same unit twice
- other words in the parentheses, as in `[1 cup milk (or 200 ml cream)]` or `[500 g potatoes (4 large)]`
- a note between the name and the parentheses, as in `[2 tbsp oil for the beef (30 ml)]`, since the measure may be of something else. Words such as "sifted", "finely chopped" or "packed" may come there, but put any others after it
- a weight in the middle of a counted name, as in `[2 salmon (150 g) fillets]`

**A range** is two rising numbers before one unit or name, joined by a hyphen, an en dash, "to" or "or". `[1-1/2 cups flour]` is still one and a half. A share is taken of each end, and a measured portion comes off both, so it's too much if it's more than remains at the low end. These are flagged, and are neither listed nor scaled:
- a falling range, as in `[3-2 eggs]`, or one that begins at 0
- one with two units, as in `[800 g to 1.2 kg beef]`, or with a number in words that's above twelve
- a container's size with no count, as in `[14-16 oz can tomatoes]`
- a mark that's both a twin and a range, as in `[2-3 tbsp (30-45 ml) oil]`
- a twin or a range as a measured portion, as in `[2-3 tbsp of the oil]` or `[1 tbsp (15 g) of the butter]`. It takes nothing

**Any other second amount** can't be scaled along with the first, so its mark is flagged in the same way. That's:
- a weight, a volume or a number of sticks anywhere after the first amount, even in a note, as in `[1 cup flour, about 120 g]` or `[half the butter (1 stick)]`
- an amount after "plus", "and", "+" or "&", as in `[2 eggs plus 1 yolk]` or `[1 can tomatoes plus 100 ml water]`
- a count straight after a parenthesis, a comma or "or", as in `[500 g potatoes, about 4]` or `[1 onion or 2 shallots]`. That leaves out "one at a time", "2 each", "2 per person" and what a container holds, as in `[1 pack tortillas (8)]`
- the other half of a choice, even before the name or in a mark that counts cans, as in `[1 large or 2 small onions]`, `[2 small or a large leek]` or `[1 can tomatoes or 400 g fresh]`. After the name, "or a" counts only before a word such as "large", so `[2 leeks or a big onion]` is flagged, but `[2 leeks or an onion]` isn't. `[2 (400 g or 14 oz) cans]` has one size, and any other count before the name is flagged only if a word such as "small" follows it, as in `[1 large (2 small) leek]`

Any other number stays as you wrote it, with no notice, as in `[1 lemon, cut into 8 wedges]`. So does **a size**. Unless it's half of a choice, a weight or a volume is a size if:
- "each" follows it, as in `[2 salmon fillets (150 g each)]`
- it stands between a bare count and the name, as in `[4 (6 oz) steaks]`. Only a common word such as "large" or "boneless" may come before it
- the mark counts cans, tins, jars, bottles, bags, packs, packets, sachets or blocks, as in `[1 can tomatoes (400 g)]`

A length between a count and the name, or in parentheses, is a size too. Write `[2 x 1/2 inch slices]` with its "x", since "2 1/2" is one number.

**An amount that doesn't begin its mark** is flagged in the same way, in figures or in words, as in `[juice of half a lemon]`, `[flour (120 g)]` or `[eggs, 2]`. Write `juice of [half a lemon]`. Vague words such as "a few" or "a couple" are no amount, and are never scaled.

**A time or a temperature** is a count with a word such as "minutes", "days", "fan" or "oven" in its name. It's flagged, and is neither listed nor scaled. But with a count under 50, "oven", "oven-…" and "…-old" only describe the word after them, so `[4 oven chips]`, `[4 oven-ready lasagne sheets]` and `[2 day-old rolls]` are food. The limit is that `[50 oven chips]`, `[2 day old rolls]` and `[2 minute steaks]` are still flagged, and that `[12 year-old whisky]` is twelve of something.

## Portions and mixtures
**A vague portion** is flagged as needing an amount, and takes nothing. That's `[some of the sugar]`, `[most of the sugar]`, or any other part of an earlier ingredient that has no share, count or known unit, such as `[a spoonful of the sugar]`.

**A mixture** is known only by that word, at the end of the name. Until a share has been taken by that name, `[half the flour]` is half the flour's own weight, whatever it was mixed with. If some of the flour was used first, mark the rest as `[the remaining flour]` when you mix it, or you'll be told that it's left over.

**A portion is mixed in** if it's set aside with another ingredient, by words that name no mark, as in `brown [500 g beef] in [2 tbsp of the oil] and set aside`. To keep two things apart, write `set aside [A] and [B]`.
- `[the remaining oil]` and `[2 tbsp of the oil]` never draw on it. With nothing else left, they're flagged as too much.
- `[the reserved oil]` means oil that was set aside unmixed, while there's any. Otherwise it may mean the mixed-in portion, until the mixture is used under any of its ingredients' names, by a mark that would clear its reminder. After that it's flagged, and `[the melted butter]` has no amount. Shares of the mixture can still be taken.
- The limit is that only a portion is followed like this. A whole amount, as in `brown [500 g beef] in [2 tbsp oil] and set aside`, can still have a portion taken from it.

## Setting things aside
**These words set something aside,** and no others do:
- "aside", "to one side" and "for later", but not "to one side of the pan"
- "reserve" and "reserving"
- "keep", "keeping", "hold" or "holding" with "back", as in `keep back [2 eggs]` or `keep [a quarter of the cheese] back`. Only what's kept may come between them, so "keep warm, then pour it back" sets nothing aside

A sentence that begins with "grease" or "line" sets aside only the marks that it names, so `Line a tin, then melt [100 g butter] and set aside` gives no reminder. Mentioning a whole amount that was set aside clears its reminder, but doesn't use it up. So after `sift [100 g sugar] and set aside`, `[the reserved sugar]` can be written twice with no notice.

**An unmarked "the rest" or "the remainder"** that's set aside is what's left after the last portion before it, in its own sentence or else in the one before, which may end the step before. Here a sentence ends at ".", "!" or "?". If nothing is left, or that portion is flagged, nothing is set aside.
- It has to come straight after the words that set it aside, or after set, put, keep, leave, save or hold, or after chill, chop, cover, grate, place, refrigerate, slice, store, tip, transfer or wrap. Or it may come straight before "aside", "to one side", "for later", "is" or "can be", or end a list of things that are set aside. So `wrap the rest and set aside` counts, but `add the rest and set aside` doesn't, and nor does `brown [A] in [B], saving the rest, and set aside`.
- "The rest of the cheese" and `the rest of [the cheese]` look only for a portion whose own mark has that name.
- Otherwise, or with no such portion, the words are plain prose. What's set aside is then the marks just before, which may be the part that you used, so mark the rest yourself.

**Something that's first marked with "the" as it's set aside** is taken as made along the way, even if it's parsley. The card names it below the ingredients, after "Made as you go".

## Eggs
In a scaled recipe, a count of eggs, yolks or egg whites is rounded to the nearest whole number, halves up, however far that moves it. So 3 eggs for 4 are 2 eggs for 3, and 5 eggs for 6. That goes for a portion, for each end of a range and for a twin's count, but not for the twin's other measure. At the original servings nothing is rounded.
- A count that scales to less than one is rounded as anything else is, as in "¾ egg". So are eggs by weight, by volume or by the dozen, and eggplants and egg noodles.
- The list adds up separate amounts as they're shown, so "2 eggs" and "¾ egg" are listed as "2¾ eggs".
- Portions still add up to their total, so one may have to give way. 3 eggs in halves are 2 and 1, and ¾ and 2¼ become 1 and 2.
- The low end of a divided range goes up if its parts can't be whole otherwise. That of a reserved range can't, so a part of it may be "½-1½".
- If rounding leaves the rest of a range with nothing, whether of eggs or of anything else, it's given no amount.

**A white** is an egg white only if its name says so, as `[3 egg whites]` and `[3 whites of egg]` do, since `[3 whites]` may be a leek's. A later `[1 of the whites]` is of whichever you marked.

## Known limits
These answers are wrong, or may surprise you. None has a notice, unless that's said. Each recipe is written for 4, and " / " begins a new step.

### Numbers that are scaled by mistake
- A grade in parentheses is taken for an amount, so `[1 lb ground beef (80/20)]` doubles to "2 lb ground beef (8)", and `[500 g flour (550)]` to "1 kg flour (1100)".
- A size with no count is scaled, so `[400 g can tomatoes]` doubles to "800 g can tomatoes", and `[20 cm tin]` to "40 cm tin". Write `[a 400 g can of tomatoes]`, and leave the tin unmarked.
- `Makes 8in cake` and `Makes 8” cake` are taken for 8 servings, so twice the flour "Makes 16in cake".
- `[800 W]` is scaled, so leave a microwave's power unmarked.
- `[five spice powder]` doubles to "10 spice powder". `[the five spice]` is scaled too, and after `[1 tsp five spice]` it's wrongly flagged as being in another kind of unit.
- "Half" or "quarter" is lost from the name of what's counted, so `[2 half chickens]` doubles to "2 chickens", and `[4 quarter pounders]` to "2 pounders".
- `[2 L eggs]` is two litres of eggs, and `[1 500 g flour]` is one of something that weighs 500 g.

### Numbers that aren't scaled
- `[2 eggs with 1 yolk]` has its eggs scaled, but not its yolk.
- A second line of servings becomes a step, so after `Serves 4`, `Makes 12 buns` stays at 12 when the flour doubles.

### Awkward amounts and endings
- Small spoons and packed cups can have odd fractions. For 3, `[1/8 tsp nutmeg]` is "3/32 tsp", and `[3/4 packed cup brown sugar]` is "7/12 packed cup". At the original servings, a fifth of a cup is "3 tbsp + 0.6 tsp".
- `[1 lemon or lime]` doubles to "2 lemon or limes".

### The wrong things on the list
- `[both eggs]` is listed as something new. So is `[50 g of your sugar]`, since "your" isn't "the".
- A share in figures needs its "the". After `[200 g sugar]`, `[1/2 sugar]` lists "200 g + ½ sugar", and `[the remaining sugar]` is then "½".
- Foods that only a note tells apart are added up, so `[100 g chocolate (dark)]` and `[100 g chocolate (white)]` are "200 g chocolate". Write `[100 g dark chocolate]`.

### Portions from the wrong amount
- A portion comes from the latest amount, however small. After `[300 g flour]` and then `[1 tbsp flour]` for dusting, `[half the flour]` is 1½ tsp. Likewise `Chop [100 g nuts]. Set aside [20 g nuts].` lists 120 g, and `[the remaining nuts]` is then 20 g. Write `[20 g of the nuts]`.
- A shortened name can find a different food. After `[200 ml chicken stock]` alone, `[half the chicken]` is half of the stock, and after `[3 egg yolks]` alone, `[2 of the eggs]` takes yolks.
- If you melt 40 g of `[100 g butter]` and don't set it aside, `[half the melted butter]` is 50 g.
- Two reserves are used last first, whatever they were for. If you set aside 50 g of the sugar for the top and then 20 g for the tin, the first `[the reserved sugar]` is 20 g.

### Reminders that are missed or wrong
- A step looks back to the one before only if it opens with set, put, keep, leave, save or hold, or a form such as "setting". So `Toast [50 g almonds]. / Remove from the heat and set aside.` gives no reminder, and nor does "Let cool and set aside" or "Reserve" as a step of its own.
- "Set the pan aside" gives a reminder for the food that was marked just before.
- Things that are set aside together count as used when any one of them is. After `Brown [500 g beef] in [2 tbsp oil] and set aside`, `[the oil]` clears the reminder for the beef.

### Counts of eggs
- Eggs in a measure that isn't known are rounded to whole measures, so `[1 doz eggs]` is "1 doz" for 5 and "2 doz" for 6. The same goes for "pt", "fluid ounces", "half-dozen" and "dessertspoon".
- Some words or signs after the noun hide the eggs. For 6, `[1 egg room temperature]` is "1½ egg room temperatures". `[1 egg yolk only]`, `[3 eggs; beaten]`, `[3 eggs(large)]` and `[3 large eggs*]` aren't made whole either. Put a comma before the note.
- A small share can grow to a whole egg, at the cost of the main share. For 2, an eighth of `[4 eggs]` for glazing gets 1 egg, and so does the rest.
- The list can ask for part of an egg, so `[2 eggs]` and `[1 egg]` are "2¾ eggs" for 3.
- Separate eggs all round the same way, so three marks of `[1 egg]` are 3 eggs for 5, and 6 eggs for 6.
- A divided range can lose its low end. For 2, `[2-3 eggs]` is "2 eggs" if you go on to take `[1 of the eggs]`, though the exact range is 1 to 1½.
- Yolks and whites can disagree, so for 3, `[3 egg yolks]` and `[3 whites]` are 2 and 2¼. Write `[3 egg whites]`.
- A notice of too much goes by the exact amounts. For 2, `Take [3 eggs]. Beat [4 of the eggs].` shows 2 and 2, and says that this takes ½ more than remains.

### The screen and your files
- In a short window, Page Down can skip an item of the shopping list. The card has them all.
- Rescued changes have ordinary permissions, so others may be able to read them, even if the recipe is private.
- A new recipe in a folder that doesn't exist opens, and you're only told when saving fails. It can't be saved elsewhere, so make that folder and save again.

## The proofs and tests in full
The proofs begin once your words have been read into marks, and end before amounts are written out as text. They cover the calls that return, so they don't rule out a crash.

**Reading your words is only tested, and every rule below depends on it.** That includes which numbers are amounts, where a name ends, when two spellings are one name, whether a mark is a new amount or a portion, and what's an egg, a mixture, a time or a temperature. A mark that's misread can be scaled or listed wrongly with no notice. [Known limits](#known-limits) has examples.

### Scaled amounts
- The portions of a divided amount and what's left add up exactly to its total, both before rounding and after it, in each measure that they show and at each end of a range. The steps and the list's sums use those same rounded amounts.
- Eggs aside, each amount in a step is within 4% of the written one times the ratio of the servings, or within a quarter if it's small for its unit, as NOTES.md defines. So it's never rounded to zero. That holds for a share that's worked out, for both measures of a twin and for both ends of a range. At the original servings every amount is exact.
- What's taken from a portion that was set aside has the same limits, but as a share of the amount that was shown for that portion. For a range, that's a share of the low end that was shown, and of the gap between the ends.
- A share that comes to nothing has no amount in its step, and nor has a share of a mixture. Keeping those amounts out of the side panel and the notices is only tested.
- Once a range is rounded, neither its total, nor a portion, nor what's left runs backwards, and a measured portion is the same at both ends. That rests on a check that's made on every call.
- Eggs aside, an amount isn't rounded if it and all its portions already fit one of its unit's friendly fractions. Otherwise the friendliest fraction that keeps them all within 4% is used, if there is one. Which fractions a unit has is only tested, and so is the choice for a range.
- The second number of a range of servings is the nearest whole number, halves up, and is never below the first.
- Scaling changes no word of a step outside its brackets, even in an unmarked rest, nor a mark that's read as a time or a temperature.
- Inside a mark, scaling replaces what was read as the amount and as any second measure, and may add an "x" after each, or "of one" after a bare count that's under one. It changes one other word at most, and that only after a bare count. That this word is the noun, that it gets the right ending, and that "of one" is added where it's needed, are only tested.
- Changing the servings never changes your text. Back at the original servings, the list, the steps and the notices are the same as if you'd never left, and each mark has the words that were read from it.

### Eggs in a scaled recipe
These rules rest on a check that's made on every call.
- Each new count of eggs is rounded to the nearest whole number, halves up. If it comes to less than one egg, it moves by a quarter at most. The list adds those counts, so its sum may be further off, and may not be whole.
- The low end of a divided range may be raised instead, but to no more eggs than it has portions, plus one.
- Each portion is a whole number or less than one, except in a reserved range. None is rounded to zero unless its low end is nothing.
- Nothing is proved about how near a portion is to its exact size. Which count it gets is only tested, and a quarter of an egg can become a whole one.

### Portions and notices
- Each mark in brackets is either accepted or has a notice of a mistake, and never both. A mark that's found to have an unclear or second amount always has one.
- An accepted portion takes just the weight or the share that it asks for, and no more than remains. A portion is refused as too much only if it's more than remains, or for a range, more than remains at the low end. Both go by the amounts as you wrote them, and not as they're rounded. These parts are only tested:
  - which amount a portion comes from, when there are several of one ingredient, a part that was set aside, or a mixture
  - the size of a share of a reserved part, such as `[half the melted butter]`, or of a mixture that holds only a part
  - refusing a second `[the reserved sugar]`, a portion that's a wider range than remains, or one from a reserve whose low end is nothing
- A measured portion of a twin is taken from the measure that the twin is settled on.
- An unmarked rest is never flagged as a mistake. If it takes anything, that's all that's left of the amount that its portion came from. Finding the rest and its portion, and that it does take what's there, are only tested.
- Once a portion is known to have gone in with a used mixture, nothing is taken from it but shares of that mixture, which have no amount. When "the remaining" or a measured portion falls back on what was set aside, it leaves out what's known to be mixed in, unless a word such as "reserved" or "melted" points to it. Knowing what's mixed in and when its mixture is used, and preferring an unmixed reserve, are only tested.
- A later mark in brackets is never given one ingredient when its words are also a run of whole words in another earlier name, unless the first has exactly that name. Telling peppers from pepper, and dropping a word such as "melted" to find a match, are only tested.
- Whatever is found to be set aside gets a reminder, unless a later mark uses it. A refused mark may clear the reminder too, but then has a notice of its own. A new amount or a bare name never clears it, and if a portion was set aside, nor does using another part of that ingredient. Finding the words that set something aside, and which later words mean it, is only tested.
- Any part of a divided amount that's left over gets a notice.

### The shopping list
- It has one item for each name as it was read, in the order of first use. Every accepted mark has its item, and a new amount is always accepted unless its name reads like a part of something, as "spoonful of the sugar" does.
- An item's amount begins with the exact sum, for each kind of unit, of the amounts that are shown for it, at each end of a range. Any second measure is the exact sum of theirs. A lone amount at the original servings may be given as you typed it. Whether a second measure is given, its "about", the "+ extra" and the parts below an item are only tested.
- Only a mark that's read as a new amount adds to what you buy, and it adds once. One that's read as a portion never does.

### Your text
- The editor quits only if nothing has changed, a save has succeeded or you chose to discard. If it's told to stop, or loses its terminal, it tries to rescue your changes. What then reaches the disk is only tested. Nothing is rescued after `kill -9` or a power cut.
- The card is written only after a check that it isn't the recipe's own file. It replaces any other file that has its name.

### What's checked on every call
- The rounding limits hold because each rounding is checked against them before it's used. That one is always found is only tested.
- Counts of eggs are checked against the rules above once they're shared out. That they always pass is only tested.
- Dividing a reserved portion doesn't change the total that was shown for it.
- No range is made whose high end is below its low end, whether for a step, the list or a notice.
- A fraction is reduced by a true divisor.

### What's only tested
Besides what's named above: finding the brackets and the "Serves" line, reading marks, which units convert to which, writing amounts and notices in words, the ending on a "Makes" line, that the card names every ingredient, the card's layout and the screen. src/cook.tests compares generated methods, from their words to their sheet, with a plain model, src/cook_twins_and_ranges.tests does so for twins and ranges, src/eggs.tests for eggs and src/blends.tests for what's mixed in. src/rests.tests compares an unmarked rest with a marked one. test/terminal.py checks that the terminal is put back as it was after each way to quit, and after SIGTERM, SIGINT, SIGHUP and SIGQUIT.
