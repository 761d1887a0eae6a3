# Reviews

## 2027-01-08, at 77a5aad

One small bug, in the script. None was found in the rules, the score or saving.

Answers are numbered as on the keys, and you carry on between courses. `dine(seed, answers)` in site/src/helpers.tests plays such a dinner.

### Bug: a guest asks what you've already told them

SPEC.md says that follow-up questions come from real gaps in your story, and README.md that the lie which mentions a thing doesn't already answer a question about it. Two lies do, as three did before 1d1a251.

- **Seed 7, answers 2, 1, 1, 2, 3 and 1.** Kit asks, "What has the specialist got you on?", and hears "A therapy goose." So she knows how you came by the goose, and shouldn't ask. In the fish she asks, "How did you come to own the goose?" Each answer on offer gives it a second origin: your cousin, a mix-up at the vet, or a game of poker.
- **Seed 7, answers 3, 2, 1, 2, 3 and 1.** Kit hears, "A mix-up at the vet. I'd only gone in to wait for the bus". So she knows how you came across the vet. In the fish she asks, "However did you come across the vet?"

### For the owner to decide

- **Should the ending keep to what each guest knows?** With seed 39 and answers 1, 3, 2, 2, 2, 1, 1, 2, 2, 3, 1, 1, 1, 2, 1, 1, 2 and 3, dessert says, "Kit is making a six-part series about your nemesis." Only Nan and Margaret have heard of him. A guest took up an invention that they'd never heard of in 42 of 1,229 careful dinners that reached dessert. The ending also has guests use names that they missed. It changes no score, and the family could have talked afterward.

### What was tried

- **216 random dinners in Chromium,** by keys and clicks, at 360, 1024 and 1280 wide, with 472 confessions, 448 changes of subject, 267 send-offs, 291 pressings and random reloads. The page agreed at every move with a separate model, written from README.md. That covered the height, cracks, doubts, accusers, who asks and listens, Sam's warnings, the mark, the closer look, "Who knows what" and the best score.
- **Doing things twice:** a double click, a double tap, a held Enter, and starting again in one tab while another is about to.
- **Saving:** seven broken saves, and storage that's full or blocked. Each broken save got the notice, and the dinner went on without storage.
- **Keys:** with Caps Lock, Ctrl or the number pad, and with the focus in a dialog, the table or the checkbox.
- **The script:** all 148 lies were read for a synonym that the keywords would miss, and for news that doesn't fit. A ghost who came with both your flat and your hearse goes unnoticed, as README.md's limits say.
- **The look** of a ten-storey scaffold, on a phone and on a laptop.

Not tried: other browsers, a screen reader, and listening to the sounds.
