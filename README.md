# Recipe written as steps

A full-screen recipe editor for the terminal. Write the method in sentences, with ingredients in square brackets, and a side panel builds the shopping list as you type. It follows divided amounts, points out what's overdrawn or set aside and forgotten, scales to other servings and saves a clean card.

    stet build
    tmp/main examples/plum-crumble.txt

Name a new file to start a recipe, or none to use recipe.txt. Saving writes the recipe as you typed it, and beside it the card for the chosen servings, such as plum-crumble.card.txt.

## Writing a recipe
A line that begins with `#` is the title, and `Serves 4` or `Makes 12 buns` gives the servings. Every other line is a step.

| Write | To |
|-|-|
| `[100 g of butter]`, `[1½ cups flour]`, `[an egg]`, `[salt]` | put it on the list |
| `[1 lb 2 oz beef]`, `[1 cup plus 2 tbsp milk]`, `[1 and 1/2 cups milk]`, `[a cup and a half of milk]` | give one amount in two parts |
| `[1 heaped tbsp flour]`, `[1 packed cup brown sugar]` | use a measure that's never converted |
| `[1 onion, chopped]`, `[1 onion finely chopped]` | add a note, which isn't listed |
| `[a 400 g can of tomatoes]`, `[a 3 cm piece of ginger]` | count something of a size, as in "2 x 400 g cans" |
| `[half the sugar]`, `[two thirds of the milk]`, `[50 g of the sugar]` | take a portion of an amount that you gave earlier |
| `[the remaining flour]`, `[half the remaining flour]`, `[the other two eggs]` | take from what's left |
| `[the remaining two thirds of the sugar]`, `[the last third of the sugar]` | take that share of the total from what's left |
| `[half of 200 g sugar]` | give the total and take a portion at once |
| `[the butter]` | mention it again, and take nothing |
| `set aside [50 g of the sugar]`, `melt [100 g butter] and set aside` | be reminded until it's used again |
| `[the reserved sugar]`, `[the melted butter]` | use what you set aside |

## Limits of the wording
Your words are read by short lists of English words, so unusual wording can be missed.

**A shortened name** may be any unbroken run of whole words from an earlier one, as "the chicken" is from "boneless chicken thighs". If it fits two ingredients, and is the exact name of neither, the mark is flagged and takes nothing. So is a mark with no name, such as `[the rest]`. Leave out a size that begins the name, and write `[the ginger]`, since the 3 cm of `[the 3 cm piece of ginger]` is read as an amount.

**Words of preparation** at the end of a name are a note. Put a comma before any that aren't here, or they're listed as part of the name, and the wrong word may be made plural, or none. These are known:
- baked, beaten, blanched, boiled, bruised, chilled, chopped, cleaned, cooked, cooled, cored, cracked, crumbled, crushed, cubed, defrosted, deseeded, deveined, diced, divided, drained, dried, flaked, fried, grated, grilled, ground, halved, hulled, juiced, julienned, mashed, melted, minced, peeled, pitted, poached, pureed, puréed, quartered, rinsed, roasted, scrubbed, seeded, separated, shaved, shelled, shredded, sieved, sifted, skinned, sliced, smashed, snipped, soaked, softened, split, squeezed, steamed, stoned, thawed, toasted, torn, trimmed, warmed, washed, whipped, whisked, zested
- beside one of those: coarsely, diagonally, evenly, finely, freshly, gently, lightly, loosely, roughly, slightly, thickly, thinly, very, well, fine, thin, hard, soft, up, crosswise, lengthways, lengthwise, "and", "&", "or" and "then"
- everything from "cut into" or "cut in" on, or from a word of the first list and "into", as in "sliced into rings"

**These measures are known:**
- g, kg, mg, oz, lb, ml, cl, dl, litre, fl oz, pint, quart, gallon, tsp, tbsp, cup, cm and dozen
- bag, block, bottle, bulb, bunch, can, clove, cube, dash, drop, glass, handful, head, jar, knob, pack, packet, piece, pinch, rasher, sachet, sheet, slice, splash, sprig, stalk, stick and tin
- a spoon or a cup after "heaped", "heaping", "level", "rounded", "scant", "generous" or "packed". Only "firmly", "tightly", "lightly", "loosely", "slightly" or "well" may come between that word and the number

Any other measure needs "of", as in `[1 tub of cream]`. Without it, the last word is taken for the thing that's counted, and you get "2 tub creams".

**A second amount** can't be scaled along with the first, so its mark is flagged, and is neither listed nor scaled. A second amount is:
- a weight, a volume or a number of sticks anywhere after the first amount, even in a note, as in `[1 cup flour (120 g)]` or `[half the butter (1 stick)]`
- an amount after "plus", "and", "+" or "&", as in `[2 eggs plus 1 yolk]` or `[1 can tomatoes plus 100 ml water]`

Any other number stays as you wrote it, with no notice, as in `[1 lemon, cut into 8 wedges]`. So does **a size**. A weight or a volume is a size if:
- "each" follows it, as in `[2 salmon fillets (150 g each)]`
- it stands between a bare count and the name, as in `[4 (6 oz) steaks]`. Only a common word such as "large" or "boneless" may come before it
- the mark counts cans, tins, jars, bottles, bags, packs, packets, sachets or blocks, as in `[1 can tomatoes (400 g)]`

A length between a count and the name is a size too. Write `[2 x 1/2 inch slices]` with its "x", since "2 1/2" is one number.

**An amount that doesn't begin its mark** is flagged in the same way, in figures or in words, as in `[juice of half a lemon]`, `[flour (120 g)]` or `[eggs, 2]`. Write `juice of [half a lemon]`. Vague words such as "a few" or "a couple" are no amount, and are never scaled.

**A vague portion** is flagged as needing an amount, and takes nothing. That's `[some of the sugar]`, `[most of the sugar]`, or any other part of an earlier ingredient that has no share, count or known unit, such as `[a spoonful of the sugar]`.

**These words set something aside,** and no others do:
- "aside", "to one side" and "for later", but not "to one side of the pan"
- "reserve" and "reserving"
- "keep", "keeping", "hold" or "holding" with "back", as in `keep back [2 eggs]` or `keep [a quarter of the cheese] back`. Only what's kept may come between them, so "keep warm, then pour it back" sets nothing aside

## Keys
| Key | What it does |
|-|-|
| Tab | switches between the editor and the card |
| `+` `-` `0` | on the card: more servings, fewer, or the original number |
| Ctrl-S, or `s` on the card | saves the recipe and its card |
| Ctrl-Z, Ctrl-R | undo and redo |
| Page Up, Page Down | scroll the shopping list |
| Ctrl-Q or Ctrl-C, or `q` on the card | quits, and asks first if there are changes |

## What's proved
- The portions of a divided amount and what's left add up exactly to its total. A share of the total is refused if it's more than remains, and only then. Turning your words into that share, and a refusal into a notice, is only tested.
- After rounding to whole steps, such as grams or quarter cups, the portions and what's left still add up exactly to the rounded total. Choosing the step and writing the amounts out are only tested.
- Scaling changes no word of a step outside its brackets, nor a bracketed time or temperature once it's recognized as one. Finding the brackets and recognizing a time or temperature are only tested.
- Changing the servings never changes your text. Back at the original servings, the list, the steps and the notices are the same as if you'd never left, and each mark has the words that were read from it.

## What's only tested
Reading marks, finding the ingredient that a shortened name means, changing no other word inside a scaled mark, noticing amounts that can't be scaled, keeping portions off the shopping list, the order and the sums of that list, finding what's set aside, the card's layout, the screen and saving. That a fraction is reduced by a true divisor is checked on every call.
