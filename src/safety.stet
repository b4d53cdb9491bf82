// What the claims mean by a safe rope. None of this runs, and it takes no number from the code that
// it judges.
import ./field { Field }
import ./garden { reaches }
import ./yard { Anchor }

// Whether this much rope falls short of every bed, by every route around the obstacles.
spec fn falls_short(micrometres: Int, field: Field) -> Bool {
  every bed in field.beds {
    every route: List<Anchor> { not reaches(micrometres, route, bed.outline, field) }
  }
}

// This is what the verdict asks of the field's rope.
pub spec fn spares_the_beds(millimetres: Int, field: Field) -> Bool {
  falls_short(millimetres * 1000, field)
}

// The longest way, in micrometres, that leaves a rope less than 5 mm to spare. A bed may be exactly
// 5 mm beyond the rope's end, and ways are whole micrometres, so it's one less than that.
pub spec fn too_near(millimetres: Int) -> Int { (millimetres + 5) * 1000 - 1 }

// This is what's asked of a suggested or planned rope.
pub spec fn has_5_mm_to_spare(millimetres: Int, field: Field) -> Bool {
  falls_short(too_near(millimetres), field)
}

// So a claim that a rope has 5 mm to spare needn't also say that it spares the beds.
pub proof fn rope_with_5_mm_to_spare_is_safe(millimetres: Int, field: Field) {
  claim if has_5_mm_to_spare(millimetres, field) { spares_the_beds(millimetres, field) }
}
