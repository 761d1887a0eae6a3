// The table as you see it from the chair, with a place card for each guest.
import ../evening
import ../preferences
import ../rules/courses { Course }
import ../rules/dinner { Dinner, doubt_limit }
import ../rules/guests { Guest }
import ./cast { Diner, Mood, Sam }
import ./figments { Figments }

const seat_width = 144
const sams_seat = Guest.all.size

fn seat_x(seat: Int) -> Int { seat * seat_width + seat_width / 2 }

type Attention = present | listening | distracted | gossiping

fn attention_of(guest: Guest, now: Dinner) -> Attention {
  (first, second) = now.course.gossips
  match now.stage {
    :asking(question) => if question.listeners.has(guest) { :listening } else { :distracted }
    :clearing if guest == first or guest == second => :gossiping
    else => :present
  }
}

fn mood_of(guest: Guest, now: Dinner) -> Mood {
  if attention_of(guest, now) == :distracted { return :absent }
  if now.stage == :over(:came_clean) { return :suspicious }
  if now.stage == :over(:dessert) { return :pleasant }
  match now.hearsay.doubts(guest).size {
    0 => if now.question()?.asker == guest { :curious } else { :pleasant }
    1 => :puzzled
    else => :suspicious
  }
}

fn sams_dread(now: Dinner) -> Int {
  if now.stage == :over(:dessert) { return 0 }
  Guest.all.sum(guest => now.hearsay.doubts(guest).size)
}

pub view Room() {
  live dread = sams_dread(evening.now)

  <div class="light scene">
    <svg viewBox="0 -20 720 255" role="img" aria-label="Sam's family, across the dinner table">
      <Wall/>
      <Figments is_in_front={false}/>
      for guest in Guest.all {
        <Seat seat={Int(guest)}>
          if attention_of(guest, evening.now) != :gossiping {
            <Diner guest={guest} mood={mood_of(guest, evening.now)}/>
          }
        </Seat>
      }
      <Seat seat={sams_seat}>
        // Sam slides a little further under the table with each doubt.
        <g class="sinking" style.translate="0 {@dread * 7}px">
          <Sam mood={if @dread > 0 { :worried } else { :pleasant }}/>
        </g>
      </Seat>
      <path d="M-5 190h730v50h-730z" fill="#fbf1da"/>
      for seat in 0..=sams_seat {
        <g transform="translate({seat_x(seat)} 212)"><Plate/></g>
      }
      <Figments is_in_front={true}/>
    </svg>
    <ul class="place-cards">
      for guest in Guest.all { <PlaceCard guest={guest}/> }
      <SamsCard/>
    </ul>
    if evening.now.question() is not none {
      (first, second) = evening.now.course.gossips
      <p class="forecast">
        "After the {evening.now.course.name}, {first.title} and {second.title} will compare notes."
      </p>
    }
  </div>
}

view Wall() {
  <g stroke="none">
    <rect y="-20" width="720" height="255" fill="#24473f"/>
    <path
      d="M0 80h720"
      stroke="#2a5048"
      stroke-width="200"
      stroke-dasharray="18"
      stroke-linecap="butt"
    />
    <path d="M0 152h720v40h-720z" fill="#3d2622"/>
    <path d="M0 149h720v5h-720z" fill="#6b4433"/>
    for x in [144, 576] {
      <g transform="translate({x} 22)">
        <circle r="62" fill="#ffd98a" opacity="0.07"/>
        <circle r="36" fill="#ffd98a" opacity="0.12"/>
        <path d="M-2 8h4v14h5v5h-14v-5h5z" fill="#c9963a"/>
        <path d="M-9-14h18l7 24h-32z" fill="#ffe2a3"/>
      </g>
    }
  </g>
}

view Seat(seat: Int, children: view()) {
  <g transform="translate({seat_x(seat)} 102)">
    <path d="M-36 90v-78q36-26 72 0v78z" fill="#7a4a30"/>
    <path d="M-26 90v-72q26-17 52 0v72z" fill="#8f2f38"/>
    children()
  </g>
}

view Plate() {
  <path d="M-48-8l-4 20M48-8l4 20" stroke="#a39c93" stroke-width="3"/>
  <ellipse cy="2" rx="38" ry="12" fill="white" stroke="#c9b993"/>
  match evening.now.stage {
    :clearing | :returning => <path d="M-8 2h.1M6 5h.1M12-1h.1" stroke="#b98a4e" stroke-width="3"/>
    :over(:dessert) => <Trifle/>
    else => <Dish course={evening.now.course}/>
  }
}

view Dish(course: Course) {
  match course {
    :soup => {
      <path d="M-24-8q3 16 24 16t24-16z" fill="white"/>
      <ellipse cy="-8" rx="24" ry="6" fill="#e2662f"/>
    }
    :fish => <path
      d="M-28 0q20-18 42-3l13-7v19l-13-6q-22 12-42-3zM-19-2h.1M-12-6q3 6 0 11"
      fill="#9fc2cf"
    />
    :roast => {
      <path d="M-26 2q0-17 18-15t16 15q-17 7-34 0z" fill="#9b4a2e"/>
      <ellipse cx="17" rx="8" ry="6" fill="#efc05c"/>
      <path d="M2 8h16" stroke="#5da343" stroke-width="5" stroke-dasharray="0 5"/>
    }
    :cheese => <path d="M-20 7v-12l28-11 12 11v12zM-20-5h40M-8 1h1M8 2h1" fill="#f6cf55"/>
  }
}

view Trifle() {
  <path d="M-18-20q0 22 18 22t18-22z" fill="#e0506a"/>
  <path d="M-16-12h32" stroke="#f9dc78" stroke-width="5" stroke-linecap="butt"/>
  <path d="M-18-20q2-9 11-6q7-8 14 0q9-3 11 6zM-8 6h16l-8-4z" fill="white"/>
  <circle cy="-33" r="4" fill="#b3302a"/>
}

view PlaceCard(guest: Guest) {
  live attention = attention_of(guest, evening.now)
  live doubts = evening.now.hearsay.doubts(guest).size
  live count = if @doubts > doubt_limit { "{@doubts}" } else { "{@doubts} of {doubt_limit}" }

  <li class="guest-{guest.name} {@attention.name}">
    <b>{guest.title}</b>
    <span class="doubts" role="img" aria-label="{@count} doubts">
      for i in 0..doubt_limit { <i class.raised={i < @doubts}></i> }
    </span>
    <span class="attention">
      match @attention {
        :present => "at the table"
        :listening => "listening"
        :distracted => "{guest.distraction}"
        :gossiping => "whispering"
      }
    </span>
  </li>
}

view SamsCard() {
  <li>
    <b>"Sam"</b>
    <label>
      <input
        type="checkbox"
        checked={preferences.wants_kicks}
        on.change={preferences.set_kicks(checked)}
      />
      "warning kicks"
    </label>
  </li>
}
