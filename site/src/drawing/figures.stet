// The children and the ball. Each is drawn 40 units across, and scaled down to fit a square.
import ../rules/teams { Child }
import ./plane { Spot }

data Looks { skin: Literal, hair: Literal, haircut: Str }

const pigtails = "M-8 -9a8 8.5 0 0 1 16 0q-6 -1 -8 -5q-2 4 -8 5zM-8 -12q-8 -2 -6 7q5 -1 6 -7zM8 -12q8 -2 6 7q-5 -1 -6 -7z"
const spikes = "M-8 -9l-1 -7l3 1l1 -4l3 2l3 -3l2 3l4 -1v3l2 1l-1 5l-3 -4h-10z"
const ponytail = "M-8 -8a8 9 0 0 1 16 -1q-3 -1 -4 -5q-5 4 -12 6zM6 -15q11 -4 8 9q-5 -2 -8 -9z"

const buns =
  "M-8 -9a8 8.5 0 0 1 16 0q-8 -8 -16 0zM-11 -16a3.6 3.6 0 1 1 0 .1zM4 -16a3.6 3.6 0 1 1 0 .1z"

const bowl = "M-8.5 -7v-3a8.5 8.5 0 0 1 17 0v3l-2 -5h-13z"
const quiff = "M-8 -8q-3 -9 5 -10q7 0 12 -2q1 4 -1 6v6l-2 -5q-6 2 -12 0z"

table looks(child: Child) -> Looks {
  :fern => Looks { skin: "#ffd9b8", hair: "#d2601a", haircut: pigtails }
  :gus  => Looks { skin: "#a96c43", hair: "#23170f", haircut: spikes }
  :jo   => Looks { skin: "#f1c493", hair: "#2b2230", haircut: ponytail }
  :lina => Looks { skin: "#93593a", hair: "#1d1410", haircut: buns }
  :pip  => Looks { skin: "#ffdfc4", hair: "#efc24c", haircut: bowl }
  :ravi => Looks { skin: "#cd9261", hair: "#2a1c14", haircut: quiff }
}

pub view Figure(child: Child, spot: Spot) {
  Looks { skin, hair, haircut } = looks(child)

  <g class="child {child.name}" transform="{spot.translation()} scale(0.025)">
    <ellipse class="shadow" cy="17.5" rx="11" ry="2.5"/>
    <path class="limbs" stroke={skin} d="M-3.5 12v4M3.5 12v4M-8 2l-4 5M8 2l4 5"/>
    <path class="shoes" d="M-6 17h3M3 17h3M-5 11.5h10"/>
    <path class="shirt {child.team.name}" d="M-5 -3l-6 4l2 4l2 -1v7h14v-7l2 1l2 -4l-6 -4z"/>
    <text class="initial" y="9">{child.label.first_bytes(1)}</text>
    <circle class="head" cy="-9" r="7.6" fill={skin}/>
    <path class="head" d={haircut} fill={hair}/>
    <path class="face" d="M-3 -9v0.8M3 -9v0.8M-2 -5q2 1.6 4 0"/>
  </g>
}

pub view Ball(spot: Spot) {
  spin = (spot.x * 200.0 + spot.y * 120.0).to_fixed(0)

  <g class="ball" transform="{spot.translation()} scale(0.025) rotate({spin})">
    <circle class="leather" r="7.5"/>
    <path
      class="patches"
      d="M0 -3l2.9 2.1l-1.1 3.3h-3.6l-1.1 -3.3zV-7.5M2.9 -0.9L7.1 -2.3M1.8 2.4L4.4 6M-1.8 2.4L-4.4 6M-2.9 -0.9L-7.1 -2.3"
    />
  </g>
}
