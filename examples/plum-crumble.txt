# Plum crumble
Serves 4

Heat the oven to 190 °C. Weigh out [150 g of caster sugar], and set aside [a fifth of the sugar] for the top.
Melt [100 g of butter] and set aside to cool for 5 minutes.
Toss [8 plums (stoned)] with [half the remaining sugar], [½ tsp cinnamon] and the juice of [half a lemon].
Stir [1½ cups flour] with [the remaining sugar] and [a pinch of salt], then fork in [the melted butter].
Spread over the plums, sprinkle with [the reserved sugar], and bake for 35 minutes.
