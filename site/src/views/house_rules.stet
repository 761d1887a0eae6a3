import ../rules/dinner { doubt_limit }

pub view HouseRules() {
  <ul class="house-rules">
    <li>
      <b>"Build it tall."</b>
      " Each lie adds a plank. Whatever you invent has gaps, and the family will ask about them."
    </li>
    <li>
      <b>"Mind who's listening."</b>
      " Guests know only what they hear or are told. Two of them compare notes after each course."
    </li>
    <li>
      <b>"Keep it straight."</b>
      " Lies that a guest sees clash are cracked, and count for nothing. If anyone reaches {doubt_limit} doubts, dinner is over."
    </li>
    <li>
      <b>"Expect to be pressed."</b>
      " The first guest to accuse you over an answer takes the course's next question, with the same guests listening. They ask about a gap that the two lies lead to, if there is one. Nobody presses after a course's last answer, or over gossip."
    </li>
    <li>
      <b>"Wriggle."</b>
      " In each course you can change the subject once, and confess one lie. All that rested on it alone falls too."
    </li>
    <li>
      <b>"Keep them alive."</b>
      " Each course after the soup opens by asking after your most neglected invention, which the scaffold marks. All who've heard of it listen, and you can't change the subject."
    </li>
    <li>
      <b>"Or send them off."</b>
      " Its gaps close, and planks that are about it or mention it count for nothing. Mention it again, and that's a clash. Confess the send-off to bring it back."
    </li>
  </ul>
}
