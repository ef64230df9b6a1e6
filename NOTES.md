# Notes

## Open questions about the spec
- The spec doesn't say what a mark looks like. Here it's square brackets around the cook's own words, as in `melt [100 g of butter]`.
- If the same ingredient is measured twice, which amount is "half the sugar" half of? Here it's the latest one.
- Does "set aside" cover only a spare part of an ingredient, or also something made along the way? Here it covers both, and any part of a divided ingredient that's left over is pointed out too.

## Rules that must always hold
1. The portions of a divided ingredient, with whatever is left, add up exactly to its total. That's true of the rounded amounts that I'm shown, too.
2. If I take more than remains, I'm told, and if I don't, I'm not.
3. Changing the servings changes only marked quantities, and never an oven temperature or a time.
4. Going back to the original servings gives me my original amounts, however they were rounded on the way.
5. The shopping list has everything that I marked, in the order that I first use it.
6. If I set something aside and never use it again, I'm told.
7. What I've written isn't lost unless I choose to discard it.
