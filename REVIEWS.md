# Reviews

## 2027-01-09, at 1dd4c23
I found one bug, in which cell a tap picks, and none in the trade, the prices, the plans or the saves.

### What I tried
- In Chromium, with real workers and storage, and a software GPU: the ticket's seven cases (case 2 as far as its reload), mouse, one and two fingers, keys, double taps in six window sizes, drags that end off the map, quick edits of a plan, and some 700 random actions with reloads. Also two tabs, and storage that was blocked, full or damaged.
- In the rules: six games of 120 days with random orders and plans, comparing forecasts by day and night with playing the orders out. Then 18,000 random orders to dig and clear, which always left a pond and never paid. Then 126 days with all 28 ponds, going on to every ice house and road. Every save that I took from those games read back.
- Of README's three limits on saves, a changed number for the silver was accepted, as it says. Eight handovers from a hurrying tab lost nothing, and nor did one kill of the browser.

### Bug: a tap on a pond or an ice house, as it's drawn, often acts on another cell
Each case begins at the opening, paused. Points are in pixels from the top left of a 1060 × 652 window.

| Input | The right answer | What it did |
|-|-|-|
| With Clear, tap the middle of the old ice house's dome, at (259, 298). On a 390 × 800 phone, that's (221, 371). | The ice house at (6, 6) goes, which leaves 424 silver and every road. | The ice house stayed, with 344 silver. The three roads that meet at (5, 5) were torn up, with no message, which cut two ponds off from it. In a plan, the step also clears (5, 5). |
| With Clear, tap the blue water of the pond at (2, 7), at (104, 337) or (132, 337), or the middle of its picture, at (118, 331). | The pond is filled in, which leaves 394 silver. | It said "There's nothing there to clear." So did the ponds at (4, 2), (3, 4) and (3, 10), at (165, 179), (150, 243) and (152, 435). |
| With Pond, tap that same water, at (132, 337). | "Something stands there already.", and no charge. | It dug a fifth pond at (3, 6), for 200 silver, of which only 100 can be had back. |

The ticket says "Clear on a pond fills it in", and README says that Clear takes a cell's roads only if nothing stands there. No grid is drawn, so the picture is what a player aims at. A mouse shows a ring on the other cell first, but a finger gets no warning, and there's no undo. Taps low in the picture do work, such as (260, 314) on the ice house's door and (118, 338) on the pond.

### For the owner to decide
- **No old pond can be filled in from 19:00 to 07:00,** which is half of all play, and begins four seconds into a first visit. The ticket refuses only the last pond. This is README's open question.
- **"Play here" can throw away unsaved play without asking.** I filled the storage, played until "This game isn't being saved." showed, and opened a second tab. "Play here" in the first went back from day 3 at 16:00 with 227 silver to 06:00 with 176, and said "Your game is as you left it." A reload would have asked first.
- **A save that can't be read is written over within the first game hour,** which is about a second. The page says so, but doesn't ask, and keeps no copy.
- **A road that's too dear is paved in part.** With 24 silver, I drew one for 60 from (8, 4) to (18, 4). The page said "There isn't enough silver for that yet.", as for any refusal, but paved four stretches and left no silver.
- **The second tap of a double tap falls through to the map.** On a 390 × 800 phone, with Ice house in hand, a double tap on "Keep playing" built one at (4, 7), for 160 silver.

## 2027-01-09, second review, at 3c0c423
I looked where the first review didn't, and found no new bug. Its bug is still there, and reaches palms too.

### What I tried
- **The caravans' choices,** for 28 days on each of 30 lands. None took more than 169 hours, and on every land over nine in ten of those that waited for company were joined. Of the loads that nobody joined, the worst off delivered 134 kg where leaving would have delivered 150, which "Company is not a promise" allows. From 1,500 starts, the coolest route was never more than 280 g short of a search by grams.
- **Older saves.** I played six games at random in builds of d45c051 and a05bd0e, three of them with plans. Each opened in this build with the same clock, silver, accounts, plan's cost and forecast.
- **Interruptions,** in Chromium with a software GPU: a crash of the GPU's process, a worker's script that was missing and came back, Back after another tab had played, a takeover halfway through a drag, a dialog opening under a finger, and keys pressed behind both dialogs.
- **Long games:** saves from days 30 to 2,000 in 15 sizes of touch screen, and two minutes at Hurry with 17 ponds, in which memory stayed level. I also compared the verges' color with the price of palms.

### More of the first review's bug: palms
Points are in pixels, at the opening in a 1060 × 652 window, as above.

| Input | The right answer | What it did |
|-|-|-|
| With Clear, tap the leaves of an old grove, at (320, 200), (240, 388) or (682, 450). | The grove goes. | It said "There's nothing there to clear." |
| With Palms, tap those at (682, 450), which belong to (16, 11). | "Something stands there already.", and no charge. | It planted another grove at (17, 10), for 40 silver, with no refund to be had. |

### For the owner to decide
- **A road that's dragged to a town can miss its market.** Only the bazaar's cell is the market, and the page never says so. A drag from (520, 228) to Qaleh's keep, at (698, 145), paves round the houses to (17, 0), for 36 silver. A plan says that it "would earn nothing more", while a drag to the stalls, at (660, 196), costs 24 and pays for itself in 19 days. Drags to the city's dome and Anar's houses also ended outside the bazaar. The road is shown as it's drawn, but there's no message.
- **A step that the player had taken back with Clear can pull down the real thing.** Plan an ice house at (12, 11), and then its clearing. Put the plan aside, really build that ice house, and open the plan. Only the first step is dropped, with the usual notice, so "Build it" now clears the real one, and 80 silver is lost. That's as README says.
- **A plan that couldn't be saved is lost without asking.** With the storage full and nothing built, I planned four ice houses. "This game isn't being saved." showed, but a reload asked nothing, emptied the plan, and said "Your game is as you left it." README asks only "once something has been built".
- **The city's gardens look just like the player's palms, but give no shade.** They come at 5,000 kg, on (21, 5) and (21, 6), which Look still calls "Open sand."
- **On a 320 × 568 phone, the panels outgrow the screen as the figures grow.** With nothing built, a caravan's card overlaps the accounts by 47 pixels on day 200. With 17 ponds, the goal and the toolbar run off the right edge by day 94. Upright phones of 360 pixels and more were fine.
