#!/usr/bin/env python3
"""Opens a very long recipe in the built program, $PROGRAM, scales it, and checks the card."""
import fcntl
import os
import pty
import struct
import subprocess
import termios

FILLINGS = 300
BATTERS = 100
HALVINGS = 100
SAUCES = 100
YOLKS = 100
STEWS = 100
HUGE = 10**40

lines = ["# Feast", "Serves 4", f"Weigh [{HUGE} g salt] and [1 cup sugar]."]
lines += ["Add [half the remaining sugar]."] * HALVINGS + ["Add [the remaining sugar]."]
lines += [f"Take [{HUGE}-{3 * HUGE} g rice]. Add [1 g of the rice]."]
lines += ["Add [half the remaining rice]."] * HALVINGS + ["Add [the remaining rice]."]
lines += [f"Take [{HUGE}-{3 * HUGE} yolks]."] + ["Add [the remaining 3/4 yolk]."] * YOLKS
lines += ["Add [half the remaining yolks]."] * (2 * HALVINGS) + ["Add [the remaining yolks]."]
for number in range(SAUCES):
    oil, milk = f"oil{number}", f"milk{number}"
    lines.append(f"Take [2-3 tbsp {oil}]. Heat [2 tbsp of the {oil}] and [the remaining {oil}].")
    lines.append(f"Reserve [half of 1 cup (250 g) {milk}]. Add [the remaining {milk}].")
    lines.append(f"Add [25 g of the reserved {milk}], then [the reserved {milk}].")
for number in range(BATTERS):
    name = f"batter{number}"
    lines.append(f"Weigh [100 g {name}]. Whisk [half {name}], and add [half {name} mixture].")
    lines.append(f"Add [the remaining {name} mixture], [the remaining {name}] and [{name}].")
for number in range(STEWS):
    fat, meat = f"fat{number}", f"meat{number}"
    lines.append(f"Take [100 g cold, plain {fat}]. Rub in [20 g of the {fat}].")
    lines.append(f"Brown [500 g {meat}] in [half the {fat}] and set aside, reserving the rest.")
    lines.append(f"Add [the reserved {fat}], then [the {meat} mixture].")
for number in range(FILLINGS):
    name = f"filling{number}"
    lines.append(f"Weigh [100 g {name}], and set aside [a third of the {name}].")
    lines.append(f"Bake [the remaining {name}] for 20 minutes, then add [the reserved {name}].")
lines.append(f"Add [a 3 cm piece of fresh ginger root {'finely chopped and ' * 1000}bruised].")
lines.append("Add [1 heaped tbsp flour] and [all the ginger].")

# The recipe is in another folder, where its card has to go too.
os.mkdir("work")
with open("feast.txt", "w") as file:
    file.write("\n".join(lines))

keyboard, terminal = pty.openpty()
fcntl.ioctl(terminal, termios.TIOCSWINSZ, struct.pack("4H", 24, 80, 0, 0))
program = subprocess.Popen(
    [os.environ["PROGRAM"], "../feast.txt"], stdin=terminal, stdout=terminal, cwd="work"
)
os.close(terminal)

screen = b""
while b"Shopping" not in screen:
    screen += os.read(keyboard, 4096)

os.write(keyboard, b" Add [an egg].\t++++sq")
try:
    while os.read(keyboard, 4096):
        pass
except OSError:
    pass  # On Linux, this is how a read says that the program has closed the terminal.

assert program.wait() == 0
with open("feast.card.txt") as file:
    card = file.read()
assert f"- {2 * HUGE // 1000} kg salt\n- 2 cups sugar, divided\n" in card
assert (
    f"- 200 g filling{FILLINGS - 1}, divided\n"
    "- 2 x 3 cm pieces of fresh ginger root\n- 2 heaped tbsp flour\n- 2 eggs\n"
) in card
assert card.count("for 20 minutes") == FILLINGS
assert f"- 200 g + extra batter{BATTERS - 1}, divided\n" in card
assert f"- {2 * HUGE // 1000}-{6 * HUGE // 1000} kg rice".replace(" ", "") in "".join(card.split())
assert f"- 4-6 tbsp oil{SAUCES - 1}, divided\n- 2 cups milk{SAUCES - 1} (500 g), divided\n" in card
assert " ".join(card.split()).count("(up to 2 tbsp)") == SAUCES
assert f"- {2 * HUGE}-{6 * HUGE} yolks".replace(" ", "") in "".join(card.split())
assert f"- 200 g cold, plain fat{STEWS - 1}, divided\n" in card
assert " ".join(card.split()).count("(60 g), then the meat") == STEWS
assert "1½ yolks" not in " ".join(card.split()) and "(0" not in card
assert "mixture (" not in " ".join(card.split())
assert "To check" not in card
