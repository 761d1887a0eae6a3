# It Was the Chair

Your chair makes a rude noise as you sit down with your partner's family. Blame a dog, a ghost, an illness or your band, and then keep all that you invent alive until dessert.

It's a web page of HTML and SVG, written in Stet. Stet's pages are experimental, and this one has been tried only in Chromium.

    stet run                          # serves it at http://127.0.0.1:8080, with Node 22.15 or later
    stet prove --thorough
    stet test --thorough --scripts    # some of the tests need Chromium

## How to play

- **Answer each question** with a click, or with 1 to 4. C carries on between courses. Each lie is a plank in the scaffold, and whatever it invents gets a storey with three gaps.
- **Keep your story straight.** Every follow-up lets slip something about your own life, such as that you live on a houseboat. A guest who knows two lies that clash gains a doubt on that topic, and both planks crack. If one guest has three doubts, dinner is over.
- **Mind who's listening.** The place cards say who will hear you, and which two guests will compare notes after the course. Sam warns you of a clash, unless you turn the kicks off.
- **Pick a plank to confess it, or a gap to change the subject to it.** You can do each once in a course. Everyone hears a confession, so it clears any doubt that depended on what fell. A confessed lie can't be told again. Confessing the first excuse is allowed at any time, and ends the dinner.
- **Your score** is the total height of the uncracked planks at dessert.

The browser keeps the dinner, your best score and your settings.

## The rules that it keeps

**A guest spots a contradiction only between statements that guest has heard or been told.** It's proved that each doubt is between two lies that the guest knows and that do disagree, and that a guest misses no topic on which they know such a pair. It's also proved that no move teaches a guest a lie, unless they're listening as it's told, or they compare notes with someone who knows it. That a dinner does pass lies on in those two ways is only tested.

**Follow-up questions come from real gaps in your story.** It's proved that after any moves, the open question is about the noise or about something that a standing lie mentions, and that no standing lie has answered it. It's also proved that there's an answer to give, and that a guest has heard of a question's subject at the moment that they think of it. That stops holding in two cases. If you change the subject, the same guest asks about your choice, and if a confession leaves the gap open, they go on asking. Either way they may know no lie about it. That the questions keep coming is only tested.

**Confessing a lie withdraws everything that depended solely on it, and leaves the rest standing.** A lie about a thing rests on every lie that mentions that thing. It's proved that the confessed lie goes, and that each lie that's left still leads back to the noise, so two lies can't hold each other up. Any part of the story that could have been told without the confessed lie is proved to stay, and no other move takes a lie away.

Everything else is only tested. That includes the score, the limit of three doubts, the allowances for each course, Sam's warnings, saving, and what the page says and draws. A test of keywords checks that each lie's words match the facts that it's held to. The sounds are run in Chromium, but nobody has listened to them.

## The code

| In site/src | |
|-|-|
| rules/ | The story, who knows what, and the dinner. The claims are here. |
| script/ | The 112 lies, the narration and the endings. |
| evening.stet | The state, which is a seed and a list of moves. A change to the script changes how a saved dinner replays. |
| views/ | The room, the conversation and the scaffold. |

The page uses Stet's look, icons, dialog, tabs, tooltips, shortcuts, data_table and zoomable. It leaves out tree_view, since a lie can have several supports and so the scaffold isn't a tree. It leaves out toasts, since what happens should stay in the conversation.
