# Reviews

## 2027-01-09, at 1dd4c23
I found one bug, in which cell a tap picks, and none in the trade, the prices, the plans or the saves.

### What I tried
- In Chromium, with real workers and storage, and a software GPU: the ticket's seven cases (case 2 as far as its reload), mouse, one and two fingers, keys, double taps in six window sizes, drags that end off the map, quick edits of a plan, and some 700 random actions with reloads. Also two tabs, and storage that was blocked, full or damaged.
- In the rules: six games of 120 days with random orders and plans, comparing forecasts by day and night with playing the orders out. Then 18,000 random orders to dig and clear, which always left a pond and never paid. Then 126 days with all 28 ponds, going on to every ice house and road. Every save that I took from those games read back.
- Of README's three limits on saves, a changed number for the silver was accepted, as it says. Eight handovers from a hurrying tab lost nothing, and nor did one kill of the browser.

### Bug: a tap on a pond or an ice house, as it's drawn, often acts on another cell
Each case begins at the opening, paused. Points are in pixels from the top left of a 1060 × 652 window.

| Input | The right answer | What it did |
|-|-|-|
| With Clear, tap the middle of the old ice house's dome, at (259, 298). On a 390 × 800 phone, that's (221, 371). | The ice house at (6, 6) goes, which leaves 424 silver and every road. | The ice house stayed, with 344 silver. The three roads that meet at (5, 5) were torn up, with no message, which cut two ponds off from it. In a plan, the step also clears (5, 5). |
| With Clear, tap the blue water of the pond at (2, 7), at (104, 337) or (132, 337), or the middle of its picture, at (118, 331). | The pond is filled in, which leaves 394 silver. | It said "There's nothing there to clear." So did the ponds at (4, 2), (3, 4) and (3, 10), at (165, 179), (150, 243) and (152, 435). |
| With Pond, tap that same water, at (132, 337). | "Something stands there already.", and no charge. | It dug a fifth pond at (3, 6), for 200 silver, of which only 100 can be had back. |

The ticket says "Clear on a pond fills it in", and README says that Clear takes a cell's roads only if nothing stands there. No grid is drawn, so the picture is what a player aims at. A mouse shows a ring on the other cell first, but a finger gets no warning, and there's no undo. Taps low in the picture do work, such as (260, 314) on the ice house's door and (118, 338) on the pond.

### For the owner to decide
- **No old pond can be filled in from 19:00 to 07:00,** which is half of all play, and begins four seconds into a first visit. The ticket refuses only the last pond. This is README's open question.
- **"Play here" can throw away unsaved play without asking.** I filled the storage, played until "This game isn't being saved." showed, and opened a second tab. "Play here" in the first went back from day 3 at 16:00 with 227 silver to 06:00 with 176, and said "Your game is as you left it." A reload would have asked first.
- **A save that can't be read is written over within the first game hour,** which is about a second. The page says so, but doesn't ask, and keeps no copy.
- **A road that's too dear is paved in part.** With 24 silver, I drew one for 60 from (8, 4) to (18, 4). The page said "There isn't enough silver for that yet.", as for any refusal, but paved four stretches and left no silver.
- **The second tap of a double tap falls through to the map.** On a 390 × 800 phone, with Ice house in hand, a double tap on "Keep playing" built one at (4, 7), for 160 silver.
