# Reviews

## 2027-01-08, at 77a5aad

One small bug, in the script. None was found in the rules, the score or saving.

Answers are numbered as on the keys, and you carry on between courses. `dine(seed, answers)` in site/src/helpers.tests plays such a dinner.

### Bug: a guest asks what you've already told them

SPEC.md says that follow-up questions come from real gaps in your story, and README.md that the lie which mentions a thing doesn't already answer a question about it. Two lies do, as three did before 1d1a251.

- **Seed 7, answers 2, 1, 1, 2, 3 and 1.** Kit asks, "What has the specialist got you on?", and hears "A therapy goose." So she knows how you came by the goose, and shouldn't ask. In the fish she asks, "How did you come to own the goose?" Each answer on offer gives it a second origin: your cousin, a mix-up at the vet, or a game of poker.
- **Seed 7, answers 3, 2, 1, 2, 3 and 1.** Kit hears, "A mix-up at the vet. I'd only gone in to wait for the bus". So she knows how you came across the vet. In the fish she asks, "However did you come across the vet?"

### For the owner to decide

- **Should the ending keep to what each guest knows?** With seed 39 and answers 1, 3, 2, 2, 2, 1, 1, 2, 2, 3, 1, 1, 1, 2, 1, 1, 2 and 3, dessert says, "Kit is making a six-part series about your nemesis." Only Nan and Margaret have heard of him. A guest took up an invention that they'd never heard of in 42 of 1,229 careful dinners that reached dessert. The ending also has guests use names that they missed. It changes no score, and the family could have talked afterward.

### What was tried

- **216 random dinners in Chromium,** by keys and clicks, at 360, 1024 and 1280 wide, with 472 confessions, 448 changes of subject, 267 send-offs, 291 pressings and random reloads. The page agreed at every move with a separate model, written from README.md. That covered the height, cracks, doubts, accusers, who asks and listens, Sam's warnings, the mark, the closer look, "Who knows what" and the best score.
- **Doing things twice:** a double click, a double tap, a held Enter, and starting again in one tab while another is about to.
- **Saving:** seven broken saves, and storage that's full or blocked. Each broken save got the notice, and the dinner went on without storage.
- **Keys:** with Caps Lock, Ctrl or the number pad, and with the focus in a dialog, the table or the checkbox.
- **The script:** all 148 lies were read for a synonym that the keywords would miss, and for news that doesn't fit. A ghost who came with both your flat and your hearse goes unnoticed, as README.md's limits say.
- **The look** of a ten-storey scaffold, on a phone and on a laptop.

Not tried: other browsers, a screen reader, and listening to the sounds.

## 2027-01-08, second review, at b83dc97

This one looked where the first didn't. It found four small bugs, all in how the page shows things, and none in the rules, the score or saving. The script hasn't changed, so the first review's bug is still there. Answers are numbered as above.

### Bugs, worst first

1. **In a high-contrast theme, every guest seems to have no doubts.** Turn on forced colors, as Windows' contrast themes do, and which Chromium can emulate. Play seed 1, answers 1, 2 and 2. Gerald has just accused you, so his place card should show one doubt of three, as it does in ordinary colors. It shows three empty circles, like everyone else's, in both the dark theme and the light. Three doubts end the dinner, and nothing else on the page gives the count.
2. **With larger text, "Who knows what" cuts off Kit again.** Set the browser's font size to 24 ("Very large"), in a window of 1280 by 720. Play seed 1, answers 1, 2, 1, 2 and 3, and open the table. The ticket says that all four guests show without scrolling sideways, from 360 wide upward. Only Nan, Margaret and Gerald do, and Kit is behind a sideways scrollbar. At size 20 ("Large"), part of her column is cut off at 1150 wide and at 360. At the usual size it fitted at all 19 widths that were tried, from 360 to 1920.
3. **On a phone, "Come to dinner again" can leave "Sit down" off the screen.** At 390 by 664, play seed 212, answers 3, 3, 1, 3, 2, 2, 2, 3 and 3, and let them talk. Scroll down past the five accusations, and tap "Come to dinner again". The opening screen should show how to start. You're left partway down the house rules, with its heading and "Sit down" above the top of the screen. It takes a long last exchange, and didn't happen in 20 random dinners at either of two phone sizes.
4. **A screen reader is given "4 of 3 doubts".** Play seed 430, answers 4, 2, 3, 1, 1, 3 and 3, and carry on until you're found out. Nan has four doubts, and her card should say so in a way that makes sense. In the accessibility tree it's labeled "4 of 3 doubts", and so is Kit's. A guest ended with more than three in 97 of 1,000 dinners of random answers.

### For the owner to decide

- **Should the answers stay in view on a short laptop screen?** At 1366 by 625, the page scrolls to the question and no further. With seed 1 and answers 1, 2 and 2, the bottom half of each card is cut off, which is where its feet and any warning go. With answer 1 and then nine 2s, Sam's warning is wholly below the window. The keys still answer, so it's easy to miss.

### What was tried

- **Real saves from older games,** which README.md says that the tests can't make. Three earlier commits were built and played in Chromium, and their 80 dinners were opened in today's game. Of 60 from just before pressing, the 27 with no accusation over an answer all came back the same. Of the other 33, 6 came back the same and 27 were dropped with the notice, as were all 20 from the two older games. The best score and the sound setting stayed each time.
- **A stale tab:** one that was frozen, and one that came back by the Back button, after another tab had played on. Both caught up.
- **The zoomed scaffold,** by mouse and by touch: dragging, dragging from a plank, picking a plank, and answering by key.
- **The keyboard alone,** by Tab, Enter and Space, through a course and a confession. Keys pressed with a dialog open played nothing behind it, even after a click on its disabled button.
- **Small windows,** from 320 wide and from 340 tall, with the endings and the dialogs on phones. All 148 labels fit their planks.
- **A slow device:** with the processor slowed four times, a move in the cheese took under half a second.

Not tried: other browsers, a real screen reader or contrast theme, and listening to the sounds.
