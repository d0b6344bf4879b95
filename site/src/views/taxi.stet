// The taxi from above. Every seat is always taken, so the picture never gives away who has paid.
import ../rules/call { Call, Row }

const row_pitch = 94
const front_row_y = 140

table Look | skin: Literal | hair: Literal | shirt: Literal {
  teacher  | "#8d5524"     | "#1d1512"     | "#e4572e"
  ouma     | "#c68642"     | "#d9d6d0"     | "#a06cd5"
  student  | "#5c3a21"     | "#17100d"     | "#29b6a8"
  nurse    | "#6f4426"     | "#f2b134"     | "#f4f1ea"
  builder  | "#a9703f"     | "#2a1c14"     | "#3d7fd9"
  auntie   | "#d19a66"     | "#ef6f9f"     | "#6bbf59"
  clerk    | "#e8b894"     | "#7a4a22"     | "#f29e4c"
}

fn y_of(row: Row) -> Int { front_row_y + Int(row) * row_pitch }

// The seats are filled from the driver's side, which leaves room by the sliding door.
fn x_of(row: Row, seat: Int) -> Int {
  if row == :front { 104 - seat * 45 } else { 186 - seat * 44 }
}

pub view Taxi(call: Call?, lit_row: Row?) {
  <svg viewBox="0 0 240 600" class.has-call={call is not none} aria-hidden="true">
    <Body/>
    if lit_row is some(row) {
      <rect
        x="29"
        y={y_of(row) - 43}
        width="182"
        height="86"
        rx="10"
        fill="#ffc629"
        opacity="0.55"
      />
    }
    <g transform="translate(180 {front_row_y})">
      <ellipse cy="-33" rx="17" ry="8" fill="none" stroke="#0e1018" stroke-width="5"/>
      <Passenger look={:builder} is_paying={false}/>
    </g>
    for row in Row.all key row.name {
      for seat in 0..row.seats {
        <g transform="translate({x_of(row, seat)} {y_of(row)})">
          <Passenger
            look={Look.all[(Int(row) * 3 + seat) % Look.all.size]}
            is_paying={call is some(paid) and paid.row == row and seat < paid.people}
          />
        </g>
      }
    }
    <Collector/>
    if call is some(paid) {
      <g class="passing" style.translate="{x_of(paid.row, 0)}px {y_of(paid.row) - 40}px">
        <rect class="note-{paid.tender.notes()[0]}" x="-17" y="-9" width="34" height="18" rx="2"/>
        <circle r="5" fill="#fff8"/>
      </g>
    }
  </svg>
}

view Body() {
  <rect x="24" y="22" width="208" height="574" rx="36" fill="#0005"/>
  <path d="M8 82h18v14H4zM232 82h-18v14h22z" fill="#d7dae2"/>
  <path d="M18 70Q18 8 84 8h72q66 0 66 62v490q0 28-28 28H46q-28 0-28-28z" fill="#f4f2ec"/>
  <path
    d="M28 40q8-22 36-25l2 10q-22 4-30 19zM212 40q-8-22-36-25l-2 10q22 4 30 19z"
    fill="#ffd85e"
  />
  <path d="M104 8h10v46h-10z" fill="#0a8a4f"/>
  <path d="M115 8h10v46h-10z" fill="#ffc629"/>
  <path d="M126 8h10v46h-10z" fill="#de3831"/>
  <path d="M30 66q90-26 180 0l-4 28q-86-14-172 0z" fill="#79b4d2"/>
  <path d="M66 58l22-3-14 33-22 3zM98 54h8L92 87h-8z" fill="#fff5"/>
  <rect x="29" y="96" width="182" height="472" rx="14" fill="#353b4f"/>
  <path d="M32 578h34v7H40zM208 578h-34v7h26z" fill="#e2463f"/>

  // The sliding door is open.
  <rect x="17" y="192" width="13" height="86" fill="#353b4f"/>
  <rect x="9" y="272" width="8" height="88" rx="3" fill="#d7dae2"/>
}

view Passenger(look: Look, is_paying: Bool) {
  <rect x="-21" y="-22" width="42" height="50" rx="9" fill="#59617d"/>
  <rect x="-21" y="19" width="42" height="13" rx="6" fill="#77809f"/>
  <g class="person" class.paying={is_paying}>
    <path d="M-8 0v-23M8 0v-23" stroke="#232a42" stroke-width="12" stroke-linecap="round"/>
    if is_paying {
      <path d="M15 2L13-34" stroke={look.skin} stroke-width="8" stroke-linecap="round"/>
    }
    <ellipse cy="7" rx="20" ry="12" fill={look.shirt}/>
    <circle cy="-1" r="11" fill={look.skin}/>
    <circle cy="4" r="11" fill={look.hair}/>
  </g>
}

// The player, who stands in the door in a yellow bib.
view Collector() {
  <g transform="translate(44 {y_of(:first)})">
    <path d="M4-17L20-24M4 17L20 24" stroke="#7a4a28" stroke-width="8" stroke-linecap="round"/>
    <ellipse rx="13" ry="22" fill="#ffc629"/>
    <ellipse cx="12" rx="8" ry="9" fill="#a82822"/>
    <circle cx="2" r="11" fill="#de3831"/>
    <rect x="-23" y="-50" width="42" height="20" rx="10" fill="#ffc629"/>
    <text x="-2" y="-35" text-anchor="middle" font-size="13" font-weight="800" fill="#1b1d26">
      "YOU"
    </text>
  </g>
}
