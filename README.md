# It Was the Chair

Your chair makes a rude noise as you sit down with your partner's family. Blame a dog, a ghost, an illness or your band, and then keep all that you invent alive until dessert.

It's a web page of HTML and SVG, written in Stet. Stet's pages are experimental, and this one has been tried only in Chromium.

    stet run                          # serves it at http://127.0.0.1:8080, with Node 22.15 or later
    stet prove --thorough
    stet test --thorough --scripts    # some of the tests need Chromium, and the scripts Python 3.10

## Limits

Only six topics about your own life can clash: your home, money, family, last summer, driving and nights. The one contradiction that guests notice about an invention is a mention of it after its send-off, so the ghost can have come with your flat and with your hearse, and nobody minds.

The ending at dessert doesn't keep to what each guest knew. The family has talked by the time that you leave, so a guest may take up an invention or a name that they missed at the table.

"Who knows what" shows all four guests in full at browser font sizes up to 20 from 360 wide upward, and up to 24 from 1024 wide upward. Past that, it may cut one off.

## How to play

- **Answer each question** with a click, or with 1 to 4. C carries on between courses. Each lie is a plank in the scaffold, and whatever it invents gets a storey with three gaps, which shows its name once it has one.
- **Keep your story straight.** Every follow-up but a send-off lets slip something about your own life, such as that you live on a houseboat. A guest who knows two lies that clash gains a doubt on that topic, and both planks crack. If one guest has three doubts, dinner is over.
- **Mind who's listening.** The place cards say who will hear you, and which two guests will compare notes after the course. Sam warns you of a clash, unless you turn the kicks off. The conversation says when an accuser who doesn't press you turns away before the next question.
- **Whoever catches you out presses you.** If your answer draws an accusation, and the course has a usual question to come, the accuser asks it, and the conversation says that they aren't finished with you. Of several accusations, only the first in the conversation counts. Those who heard your answer go on listening, and nobody else.
  - The question follows up the two lies that were quoted. It's the leftmost gap of the first of these inventions that has one: the one that the earlier lie is about, the one that it mentions, the one that your answer is about, and the one that it mentions. "Any news?" isn't a gap, and one that's closed, or whose answers have all been confessed, is passed over. If that leaves nothing, nobody presses, and the next question is drawn as usual.
  - It uses up one of the course's usual questions, and the next is drawn as after any other that this guest had asked. An answer to it can get you pressed again.
  - You can confess or change the subject as usual. The question stays even if the doubt goes, though like any other it may pass to another guest, or go if its invention falls.
  - Nobody presses after a course's last answer, or over a doubt that came from gossip.
- **Pick a plank to confess it, or a gap to change the subject to it.** You can do each once in a course, and can still confess while the gossips are away or once they're back. Either may pass the question to another guest, so a gap says who would ask and who would hear. It quotes the very words of that guest, or of the one who's asking it now, who uses a name only if they know it. Everyone hears a confession, so it clears any doubt that depended on what fell. A confessed lie can't be told again, though one that only fell with it can, and nobody asks about a gap whose answers have all been confessed. Confessing the first excuse is allowed at any time, and ends the dinner.
- **Keep your inventions alive.** The fish, the roast and the cheese each open with an extra question, which asks after the most neglected invention. That's the one whose latest standing lie, about it or mentioning it, was told longest ago, or of two that share that lie, the one that it's about. An invention with a standing answer to this question is skipped, and if none is left, nobody asks.
  - Just those who have heard of it listen, and the one who knows the fewest lies asks. Ties go in the order Nan, Margaret, Gerald, Kit.
  - You can't change the subject from this question or to it. If you confess, it passes on as any question does, or is dropped for this course if the invention falls. The course's usual questions follow.
  - News is worth 3 ft and gives away one fact, big news is worth 5 ft and gives away two, and a send-off is worth nothing and gives away none. Each is a plank like any other.
  - Until the cheese is served, the scaffold marks the invention that would be asked after next. While one is being asked after, the mark is on the one that would follow it.
- **Or send them off.** While its send-off stands, an invention is gone, and looks it. Confessing the send-off brings it back, with its gaps and its feet.
  - Its gaps are closed, so nobody asks about them and you can't change the subject to them.
  - Each plank that's about it or mentions it counts for nothing, but still stands and holds up what it did. The send-off's card says what that would cost. A worthless plank that's also cracked is drawn as cracked.
  - An answer that mentions it is still offered, but adds nothing, and clashes with the send-off. Lies from before the send-off don't. Each invention is a topic of its own, which counts toward the three doubts.
  - The ending at dessert leaves it out.
- **On a laptop,** the open question and all its answers show whole, with Sam's warnings, and the scaffold beside them. That holds from 1024 by 600 upward, at the usual text size. The page scrolls to them after each move, a reload, a resize or a change to the kicks, and any room above goes to the latest exchange and then the place cards. In between, you can scroll as you like.
- **Zoom in** on a tall scaffold, and the plank or gap that Tab reaches comes into view. Zoomed out, all of it shows, however it leans.
- **Look back** under "Talk", which has all that's been said, and "Who knows what". Where larger text leaves no room for five columns, each thing that you've said gets a line of its own above the four guests.
- **In a high-contrast theme,** dark or light, a guest's doubts are still filled circles, and the course that you're on is still marked. A screen reader is given "2 of 3 doubts", or above three just the count, as in "4 doubts".
- **Your score** is the total height of the planks at dessert, leaving out the cracked and the worthless.

The browser keeps the dinner, your best score and your settings. A saved dinner comes back only if the game still plays it just as it went: the same words, the same answers on offer, and the same guests asking, listening and knowing. Otherwise you get the opening screen, with a notice until you sit down, and the score and the settings stay. So even rewording a lie drops the dinners in which it was on offer, though no others. A dinner that was saved with no fingerprint to check is dropped too.

## The rules that it keeps

What's proved holds for every dinner, whatever you play. The proofs stop at the script and at the page, as the end of this section says.

**A guest spots a contradiction only between statements that guest has heard or been told.**
- Proved: a guest doubts you on a topic just when they know two lies that clash on it. The topics are the six about your life, and each invention that's been sent off.
- Proved: a guest doubts you over an invention just when they know its send-off, and a later lie that mentions it. "Later" goes by when you told it, and not by when they learned it.
- Proved: everyone who's listening learns your answer, and after every course each gossip learns all that the other knows. Nobody learns a lie in any other way, forgets one that still stands, or remembers one that has been withdrawn.
- Proved: everyone hears the excuse.
- Only tested: which two guests gossip, who is named as having told whom, and the random draw of who overhears an answer.

**Follow-up questions come from real gaps in your story.**
- Proved: each follow-up is about an invention that a standing lie mentions, and that isn't gone. You have no standing answer to it, and at least one to choose from. The answer that you choose joins the story, and nothing else does.
- Proved: whoever is asking is listening, and has heard of the invention.
- Proved: after a change of subject or a confession, an asker who has heard of the invention keeps the question. Otherwise it passes to a listener who has, or failing that to another guest who has, who starts listening. Ties go in the order Nan, Margaret, Gerald, Kit. Nobody else starts or stops listening, and there's always a guest to take it.
- Proved: the plates are cleared only once a course has had all its usual questions, or no guest has one left to ask. Asking after an invention doesn't count as one of them.
- Only tested: that the words which a gap quotes are the ones that the guest then says.
- Only tested: how many usual questions a course has, and the random draw of who asks about which gap.
- Only tested, by keywords: no question supposes that an invention is in the room or has been heard, unless it's the excuse.
- Only tested, by keywords: a lie that mentions an invention doesn't already answer a question about it. Where a guest can ask how you came by it, the lie has to speak of it as yours already, as in "my goose", unless it says who does a job for you.

**The family asks after the most neglected invention.**
- Proved: each course after the soup opens by asking after the most neglected invention, of those that have no standing news or send-off and have an answer left to give. Nobody starts to ask after one at any other time.
- Proved: just those who have heard of the invention listen, and the one who knows the fewest lies asks. You can't change the subject from this question or to it. After a confession it's kept or passed on like any other, unless the invention falls.
- Only tested: that the scaffold marks the right invention, and that asking after one doesn't change how the usual questions are drawn.

**Only a guest who has just accused you presses you, and it never adds a question to a course.**
- Proved: whoever presses has just heard your answer and gained a doubt by it, so gossip never leads to it. They ask about a gap, and it counts among the course's usual questions.
- Proved: the first accuser presses you just when dinner goes on, the course has a usual question to come, and their two clashing lies lead to a gap. The listeners stay the same, and the gap is picked as "How to play" says. Accusers go in order of topic, and then Nan, Margaret, Gerald, Kit.
- Only tested: that those two lies are the ones that the accusation quotes, with the earlier one first. So is the order of the accusations in the conversation, and of the gaps on the scaffold.

**A dinner in which no answer draws an accusation goes just as it did before pressing was added.**
- Proved: nobody presses in such a dinner.
- Only tested: that the rest of it is unchanged, by replaying dinners that the game saved before this rule.

**Sending something off withdraws no lie. While it's gone, nobody asks about it, and no plank that's about it or mentions it scores.**
- Proved: all three.
- Only tested: that nothing but a standing send-off closes an invention's gaps. The proofs of when you're pressed and when the plates are cleared take that on trust.
- Only tested: that the cost on the send-off's card is what the height then loses, and that the ending leaves a gone invention out.

**Confessing a lie withdraws everything that depended solely on it, and leaves the rest standing.** A lie about an invention rests on every lie that mentions that invention.
- Proved: the confessed lie goes, and each lie that's left still leads back to the noise, so two lies can't hold each other up. Any part of the story that could have been told without the confessed lie stays, and no other move takes a lie away.
- Proved: the confessed lie is never offered again, and no other lie is barred.
- Proved: until dinner is over, any standing lie can be confessed if this course's confession is unspent, and the excuse can be even if it's spent. A confession never adds to a guest's doubts.

**Sam warns you before you contradict something that a guest knows.**
- Proved: given who knows what you've said, Sam warns of each fact or send-off that an answer would contradict, and of nothing else. A warning names just the guests who know it, and those of them who are listening.
- Only tested: that Sam looks up the right guests, and that on a laptop the warnings show without scrolling.

**These are proved too.**
- You're found out as soon as one guest has doubts on three topics, and not before.
- The courses come in order, each followed by its gossip, and each allows one confession and one change of subject.
- A refused move changes nothing, and no move crashes or hangs the rules.
- The score is the total height of the standing lies, leaving out those that are cracked, and those that are about or mention a gone invention. A lie is cracked just when one guest knows both it and a lie that it clashes with.

**The proofs stop at the script and at the page.**
- They take the script's word for what each lie gives away, mentions and answers, for which lies are send-offs, and for which facts clash. Tests check each lie against its words by keyword, so they'd miss a synonym such as "hound". That each piece of news fits all else that can be said of its invention was checked only by reading.
- Saving, the best score, and all that the page says and draws are only tested. The tests play random dinners, and compare them with a plain model, with the narration and with the page.
- The tests can't run another version of the game. To check that its saves are dropped, they use a few real old ones, and others that have been tampered with.
- High contrast and larger text are tested by Chromium's emulation of them. Nobody has tried a real theme or a screen reader.
- The sounds are run in Chromium, but nobody has listened to them.

## The code

| In site/src | |
|-|-|
| rules/ | The story, who knows what, who is asked after, who accuses and presses, and the dinner. The claims are here, and model.tests has the plain model. |
| script/ | The 148 lies, the narration and the endings. |
| evening.stet | The state, which is a seed and a list of moves. |
| saving.stet | The saved dinner, and the fingerprint that shows whether it still replays as it was played. |
| views/ | The room, the conversation and the scaffold. |

The scripts in test/ play the built site in Chromium, for what Stet's page tests can't set or measure.

The page uses Stet's look, icons, dialog, tabs, tooltips, shortcuts, data_table and zoomable. It leaves out tree_view, since a lie can have several supports and so the scaffold isn't a tree. It leaves out toasts, since what happens should stay in the conversation.
