// The count of bobs, set out as a sum.
import ../census { Census }
import ../dyes { dyes }

pub view Tallies(census: Census) {
  <ul class="tallies" aria-label="Where the bobs are">
    <Tally
      name="Swinging"
      count={census.swinging}
      total={census.released}
      hex={0x9aa6cf}
      note={caught_line(census.caught)}
    />
    for magnet, count in census.tallies key magnet {
      dye = dyes[magnet]
      <Tally name={dye.name} count={count} total={census.released} hex={dye.hex}/>
    }
    <li class="total"><span>"Released "</span><b>{census.released.with_commas()}</b></li>
  </ul>
}

fn caught_line(caught: Size) -> Text? {
  if caught == 0 { return none }
  verb = if caught == 1 { "is" } else { "are" }
  "{caught.with_commas()} of these {verb} caught between the magnets."
}

test caught_line {
  0      => none
  1      => some("1 of these is caught between the magnets.")
  2      => some("2 of these are caught between the magnets.")
  21_334 => some("21,334 of these are caught between the magnets.")
}

view Tally(name: Str, count: Size, total: Size, hex: u32, note: Text? = none) {
  <li style.color="rgb({hex >> 16} {(hex >> 8) & 255} {hex & 255})">
    <span>"{name} "</span>
    <span class="bar"><i style.width="{100.0 * F64(count) / F64(max(total, 1))}%"></i></span>
    <b>{count.with_commas()}</b>
    if note is some(words) { <small>{words}</small> }
  </li>
}
