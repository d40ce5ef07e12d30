import ../dunes { Tone }
import ../layout { Child }

type Event = lands(Child, Tone) | leaves | is_drawn

test "the picture matches the dunes, however they change between frames" (events: List<Event>) {
  var dunes = Dunes(), picture = DunePicture()
  for event in events {
    match event {
      :lands(child, tone) => _ = dunes.add(1, child, tone)
      :leaves => _ = dunes.remove(1)
      :is_drawn => picture.update(dunes)
    }
  }

  picture.update(dunes)
  expect picture.surfaces[1] == F32(dunes.heights[1]) / 4
  for k in row_count..row_count + dunes.heights[1] {
    expect load_cell(picture.words, k) == dunes.cells[k]
  }
}
