import ./shelter { Flow, Plant, Shelter }
import ./space { mm }

// Arranges a shelter from each leaf's plant and its distance from the left glass in millimeters.
pub fn shelter_of(flow: Flow, leaves: [(Plant, Int)]) -> Shelter {
  var shelter = Shelter()
  shelter.flow = flow
  for i, (plant, x) in leaves {
    shelter.add(plant)
    shelter.slide(i, x * mm)
  }

  shelter
}
