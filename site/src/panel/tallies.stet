// The count of bobs, set out as a sum.
import ../census { Census }
import ../dyes { dyes }

pub view Tallies(census: Census) {
  <ul class="tallies" aria-label="Where the bobs are">
    <Tally name="Swinging" count={census.swinging} total={census.released} hex={0x9aa6cf}/>
    for magnet, count in census.tallies key magnet {
      dye = dyes[magnet]
      <Tally name={dye.name} count={count} total={census.released} hex={dye.hex}/>
    }
    <li class="total"><span>"Released "</span><b>{census.released.with_commas()}</b></li>
  </ul>
}

view Tally(name: Str, count: Size, total: Size, hex: u32) {
  <li style.color="rgb({hex >> 16} {(hex >> 8) & 255} {hex & 255})">
    <span>"{name} "</span>
    <span class="bar"><i style.width="{100.0 * F64(count) / F64(max(total, 1))}%"></i></span>
    <b>{count.with_commas()}</b>
  </li>
}
