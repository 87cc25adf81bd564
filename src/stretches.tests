import ./paging
import ./plain { Night, Step, Ticks }

fn plain_busy(night: Night, tick: Size) -> Busy {
  var busy = Busy.nobody
  for component, lane in night.busy {
    if lane[tick] {
      busy = if busy is :nobody { :only(component) } else { :several }
    }
  }

  busy
}

test "a stretch says who's busy, and goes on until that changes" (steps: List<(Step, Ticks?)>) {
  night = plain.night_of(0, steps)
  page = paging.pages_of(night, 4096).first() else return
  outline = Outline.of(page)
  var end = page.length
  for tick in reverse 0..page.length {
    busy = plain_busy(night, tick)
    stretch = outline.stretch_at(page, tick)
    expect stretch.busy == busy and stretch.end == end
    expect stretch.suspects.count(lane => has_tick(lane.busy, tick))
      == night.busy.count(lane => lane[tick])
    if tick > 0 and plain_busy(night, tick - 1) != busy { end = tick }
  }
}
