// The picture of a painting that has no photo. Its colors and shapes come from its title, so that
// it can be told from the others on the ballot and on the wall.
import sha256

table Scheme | sky: Literal | sun: Literal | far: Literal | near: Literal | ground: Literal {
  morning    | "#f9d577"    | "#d2303f"    | "#3fa37c"    | "#17694e"     | "#1c3fa8"
  noon       | "#7cc6e6"    | "#fff3c4"    | "#2f7fb8"    | "#1d8560"     | "#e9b44c"
  dusk       | "#ee7b5b"    | "#ffd66b"    | "#93386b"    | "#52296b"     | "#1f2a66"
  night      | "#1a2766"    | "#f7ecd0"    | "#3556b8"    | "#14806f"     | "#0e4740"
  hibiscus   | "#f7c6c0"    | "#f2a922"    | "#e0566a"    | "#a82242"     | "#23745a"
  clay       | "#f4e6c8"    | "#e2622b"    | "#d99a3d"    | "#a4502a"     | "#1f8f9c"
  lagoon     | "#bfe6d4"    | "#ef5d60"    | "#37b0a6"    | "#16708a"     | "#f2c14e"
}

// A sun over two hills.
pub view StandIn(title: Str) {
  live dice = sha256.sha256(title).map(byte => Int(byte))
  live scheme = Scheme.all[@dice[0] % Scheme.all.size]

  (peak, hill) = (20 + @dice[1] % 60, 15 + @dice[2] % 70)

  <rect width="100" height="100" fill={@scheme.sky}/>
  <circle cx={22 + @dice[3] % 56} cy={27 + @dice[4] % 10} r={7 + @dice[5] % 8} fill={@scheme.sun}/>
  <path d="M-40 90 L{peak} {34 + @dice[6] % 14} L140 90 Z" fill={@scheme.far}/>
  <path d="M-30 92 Q{hill} {22 + @dice[7] % 24} 130 92 Z" fill={@scheme.near}/>
  <path d="M0 77 Q25 {68 + @dice[8] % 18} 50 77 T100 77 V100 H0 Z" fill={@scheme.ground}/>
}
