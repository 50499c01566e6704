import ./rules/bedroom { Bedroom }
import ./rules/catalog { Kind }
import ./rules/packing { Packing }
import ./rules/search
import ./views/ground { PlacePicture }
import ./views/packed { PackedRooms }

fn packed_gym() -> Packing {
  room = Bedroom.example().room() catch _ { panic("the example is a whole room") }
  var packing = Packing(room, Kind.gym.plan().floor(), [])
  packing.keep_better(search.propose(packing, 0).copies)
  packing
}

view Page() {
  <main>
    <h1>"How many bedrooms fit?"</h1>
    <PlacePicture plan={Kind.gym.plan()} kind={:gym} label="A school gym, packed with bedrooms">
      <PackedRooms packing={packed_gym()} bedroom={Bedroom.example()}/>
    </PlacePicture>
  </main>
}
