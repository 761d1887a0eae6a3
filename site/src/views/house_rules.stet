import ../rules/dinner { doubt_limit }

pub view HouseRules() {
  <ul class="house-rules">
    <li>
      <b>"Build it tall."</b>
      " Each lie adds a plank. Whatever you invent has gaps, and the family will ask about them."
    </li>
    <li>
      <b>"Mind who's listening."</b>
      " Guests know only what they hear or are told. Two of them compare notes after each course."
    </li>
    <li>
      <b>"Keep it straight."</b>
      " Lies that a guest sees clash are cracked, and count for nothing. If anyone reaches {doubt_limit} doubts, dinner is over."
    </li>
    <li>
      <b>"Wriggle."</b>
      " In each course you can change the subject once, and confess one lie. All that rested on it alone falls too."
    </li>
  </ul>
}
