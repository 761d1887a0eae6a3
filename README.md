# It Was the Chair

Your chair makes a rude noise as you sit down with the family of your partner, Sam. Blame a dog, a ghost, an illness or your band, and then keep all that you invent alive through the soup, the fish, the roast and the cheese.

Your story is drawn as a scaffold. Each lie is a *plank*, which is worth a few feet. Each person, pet or illness that a lie brings into being is an *invention*, and gets a storey with three *gaps*, which are the things that you haven't yet said about it. The four guests, Nan, Margaret, Gerald and Kit, ask about those gaps. Your answers let slip facts about your own life, such as that you live on a houseboat, and a guest who learns two that clash gains a *doubt*. The aim is to reach dessert with the tallest scaffold that you can.

## Run it

The game is a web page of HTML and SVG, written in Stet. You need Stet, and Node 22.15 or later. Run this in the project's folder, and then open http://127.0.0.1:8080.

    stet run

These two commands check it. Some of the tests need Chromium, and the scripts need Python 3.10.

    stet prove --thorough
    stet test --thorough --scripts

## Play a first course

Each dinner draws a random seed, which decides who asks about which gap and who overhears. These steps work whichever seed you get.

1. Click "Sit down". Margaret asks, "Good heavens. What was that?"
2. Press 1, or click the first card, to blame the dog. The scaffold is now 2 ft tall. It has a plank, "It was my dog", and a storey for the dog with the gaps "Name?", "Sees a vet?" and "Why invisible?".
3. A guest asks about one of those gaps, and the place cards show who is listening. Press 1 to give the most modest answer, and do the same for the next two questions.
4. The plates are cleared. Press C to carry on, and Nan and Kit compare notes.
5. Press C again, and the fish arrives.

The keys 1 to 4 pick any answer. If you get into trouble, pick a plank to confess it, or pick a gap to change the subject to it. Either opens a closer look first, which says what would happen. To look back, open "Talk", which has all that's been said, or "Who knows what".

## The rules, and what is proved

A rule that's *proved* holds for every dinner, whatever you play. One that's *only tested* has been checked on examples, or on random dinners that the tests compare with a plain model, with the narration and with the page. The proofs stop at the script and at the page, which have the last two headings here.

### Courses and the score

These rules are proved.

- The courses come in order, and each is followed by its gossip.
- The plates are cleared only once a course has had all its usual questions, or no guest has one left to ask.
- Each course allows one confession and one change of subject.
- Your score is the total height of the standing planks. It leaves out those that are cracked, and those that are *worthless* because they're about or mention an invention that's gone.
- A refused move changes nothing, and no move crashes or hangs the rules.

It's only tested that the cheese has three usual questions and the other courses four, counting the one about the noise, and that only a score at dessert can become your best.

### Who knows what

A guest spots a contradiction only between statements that guest has heard or been told. These rules are proved.

- Everyone hears the excuse, and everyone who's listening learns a later answer. After each course two guests gossip, and each learns all that the other knows. Nobody learns a lie in any other way, forgets one that still stands, or remembers one that has been withdrawn.
- A guest doubts you on a topic just when they know two lies that clash on it. The topics are your home, money, family, last summer, driving and nights, and each invention that's been sent off.
- A plank is *cracked* just when one guest knows both it and a lie that it clashes with.
- You're found out, and dinner is over, as soon as one guest has doubts on three topics, and not before.
- Given who knows what you've said, Sam warns of each fact or send-off that an answer would contradict, and of nothing else. A warning names just the guests who know it, and those of them who are listening.

It's only tested which two guests gossip, who is named as having told whom, how the listeners are drawn, and that Sam looks up the right guests. So is the tie in which several guests reach three doubts at once. The first of them in *table order*, which is Nan, Margaret, Gerald, Kit, then finds you out, whoever spoke first.

### Questions, and changing the subject

Follow-up questions come from real gaps in your story. These rules are proved.

- Each follow-up is about an invention that a standing lie mentions, and that isn't gone. You have no standing answer to it, and at least one left to choose from. The answer that you choose joins the story, and nothing else does.
- Whoever is asking is listening, and has heard of the invention.
- While a usual question is open, you can spend the course's change of subject on any other gap that could be asked about.
- After a change of subject or a confession, an asker who has heard of the invention keeps the question, unless the invention has fallen. Otherwise it passes to a listener who has, or failing that to another guest who has, who starts listening. Ties go in table order. Nobody else starts or stops listening, and there's always a guest to take it.

The random draw of who asks about which gap is only tested. So is the closer look at a gap, which says who would ask and who would hear. It quotes the very words of that guest, or of the one who's asking it now, who uses a name only if they know it.

### Confessing

Confessing a lie withdraws everything that depended solely on it, and leaves the rest standing. A lie about an invention rests on every lie that mentions that invention. These rules are proved.

- Until dinner is over, you can confess any standing lie if this course's confession is unspent, even while the gossips are away or once they're back. You can confess the excuse even if it's spent, and that ends the dinner.
- The confessed lie goes, and each lie that's left still leads back to the noise, so two lies can't hold each other up. Any part of the story that could have been told without the confessed lie stays, and no other move takes a lie away.
- The confessed lie is never offered again. No other lie is barred, so one that only fell with it can be told again.
- Everyone hears a confession, so it clears any doubt that depended on what fell, and never adds one.

### Being pressed

A guest who gains a doubt accuses you, quoting two lies, and may go on to *press* you by asking the next question. These rules are proved.

- Only a guest who has just heard your answer and gained a doubt by it presses you, so gossip never leads to it.
- The first accuser presses you just when dinner goes on, the course has a usual question to come, and the two lies lead to a gap. Accusers go in order of topic, and then in table order. An answer to their question can get you pressed again.
- They ask about the leftmost gap of the first of these inventions that has one: the one that the earlier lie is about, the one that it mentions, the one that your answer is about, and the one that it mentions. A gap that can't be asked about is passed over, and "Any news?" isn't a gap.
- Those who heard your answer go on listening, and nobody else does.
- The question uses up one of the course's usual questions, and is treated like any other. You can confess or change the subject, and it stays even if the doubt goes.

It's only tested that those two lies are the ones that the accusation quotes, with the earlier one first. So is the order of the accusations in the conversation, and of the gaps on the scaffold. It's also only tested that whenever nobody presses, the next question is drawn as usual, even if the last was a pressing one.

### Asking after an invention

The family asks after your most neglected invention. That's the one whose latest standing lie, about it or mentioning it, was told longest ago. Of two that share that lie, it's the one that the lie is about. These rules are proved.

- The fish, the roast and the cheese each open by asking after that invention. It's an extra question, which the usual ones follow, and nobody starts to ask it at any other time.
- An invention is skipped if it has a standing answer to this question, or has no answer left to give. If none is left, nobody asks.
- Just those who have heard of the invention listen, and the one who knows the fewest lies asks. Ties go in table order.
- You can't change the subject from this question or to it. If a confession brings the invention down, the question is dropped for this course.

It's only tested that asking after an invention doesn't change how the usual questions are drawn. So is the mark on the scaffold, which until the cheese is served shows the invention that would be asked after next. While one is being asked after, the mark is on the one that would follow it.

### Sending an invention off

When an invention is asked after, you can answer with a *send-off*, such as that the dog has gone to live on a farm. The invention is *gone* for as long as that lie stands, so confessing the send-off brings it back with its gaps and its feet. These rules are proved.

- A send-off withdraws no lie, so a worthless plank still stands and holds up what it did.
- A gone invention's gaps are closed, so nobody asks about them and you can't change the subject to them.
- An answer that mentions a gone invention is still offered. A send-off clashes with just the later lies that mention its invention, and "later" goes by when you told them, not by when a guest learned them.

It's only tested that nothing but a standing send-off closes a gap, and the proofs of when you're pressed and when the plates are cleared take that on trust. It's also only tested that the cost on a send-off's card is what the height then loses, and that the ending at dessert leaves a gone invention out.

### The script is only tested

The proofs take the script's word for what each lie gives away, mentions and answers, for which lies are send-offs, and for which facts clash. The tests check these rules, mostly by keyword, so they'd miss a synonym such as "hound".

- Each lie's words give away just the facts that it's held to, and name just the invention that it mentions. Every answer to a gap gives something away.
- News is worth 3 ft and gives away one fact, big news is worth 5 ft and gives away two, and a send-off is worth nothing and gives away none.
- No question supposes that an invention is in the room or has been heard, unless it's the excuse.
- A lie that mentions an invention doesn't already answer a question about it. Where a guest can ask how you came by it, the lie has to speak of it as yours already, as in "my goose", unless it says who does a job for you.

That each piece of news fits all else that can be said of its invention was checked only by reading.

### The page and saving are only tested

- The place cards say who will hear you, and which two guests will compare notes after the course. Sam's card has a switch that turns the warnings, or kicks, off.
- The conversation says when an accuser isn't finished with you, and when one who doesn't press you turns away before the next question.
- A storey shows its invention's name once it has one, and a gone invention looks gone. A worthless plank that's also cracked is drawn as cracked.
- On a laptop, the open question and all its answers show whole, with Sam's warnings and with the scaffold beside them. That holds from 1024 by 600 upward, at the usual text size. The page scrolls to them after each move, a reload, a resize or a change to the kicks, and any room above goes to the latest exchange and then the place cards. In between, you can scroll as you like.
- When you zoom in on the scaffold, the plank or gap that Tab reaches comes into view. Zoomed out, all of the scaffold shows, however it leans.
- "Who knows what" shows all four guests in full at browser font sizes up to 20 from 360 wide upward, and up to 24 from 1024 wide upward. Where five columns won't fit, each thing that you've said gets a line of its own above the guests.
- In a high-contrast theme, dark or light, a guest's doubts are still filled circles, and the course that you're on is still marked. A screen reader is given "2 of 3 doubts", or above three just the count, as in "4 doubts".
- The browser keeps the dinner, your best score and your settings. A saved dinner comes back only if the game still plays it just as it went, with the same words, the same answers on offer, and the same guests asking, listening and knowing. A fingerprint in the save shows that, so a save without one is dropped. Even rewording a lie drops the dinners in which it was on offer, though no others.
- If a dinner is dropped, you get the opening screen, with a notice until you sit down. The best score and the settings stay.

## Limits

- The one contradiction that guests notice about an invention is a mention of it after its send-off. The ghost can have come with your flat and with your hearse, and nobody minds.
- A lie can come close to answering a later question, as "Sees a vet for it" does. It stays as it is, and so does "She removed my goose".
- The ending at dessert doesn't keep to what each guest knew. The family has talked by the time that you leave, so a guest may take up an invention or a name that they missed at the table.
- On a phone, "Come to dinner again" can leave "Sit down" above the screen.
- Between courses on a small laptop, the button can be below the window.
- With larger text on a narrow phone, the place cards touch or overlap.
- With text larger than the sizes above, "Who knows what" may cut a guest off.
- Stet's pages are experimental, and this one has been tried only in Chromium. High contrast and larger text are tested by Chromium's emulation of them. Nobody has tried a real theme or a screen reader, or listened to the sounds.
- The tests can't run another version of the game. To check which of its saves come back, they use a few real old ones, and others that have been tampered with.

## The code

| In site/src | What it has |
|-|-|
| rules/ | The rules and their claims are here. Start with dinner.stet, which has a dinner's state, and then play.stet, which says what a move may do. The top of things.stet says how to add an invention. |
| script/ | It has the 148 lies, each guest's lines, the narration and the endings. |
| evening.stet | It has the page's state, which is a seed and a list of moves. |
| saving.stet | It has the saved dinner and its fingerprint. |
| views/ | They draw the room, the conversation and the scaffold, and scrolling.stet keeps the right part in view. |

Tests sit beside what they test. They play dinners through rules/player.tests, or on the page through helpers.tests, and both number the answers as on the keys. The plain model is in rules/model.tests, and real old saves are in old_saves.tests. The scripts in test/ play the built site in Chromium, for what Stet's page tests can't set or measure.

The page uses Stet's look, icons, dialog, tabs, tooltips, shortcuts, data_table and zoomable. It leaves out tree_view, since a lie can have several supports and so the scaffold isn't a tree. It leaves out toasts, since what happens should stay in the conversation.
