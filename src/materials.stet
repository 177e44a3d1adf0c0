// What surfaces are made of.

// The percentage of a sound's energy that a surface soaks up each time that it's struck.
pub type Absorption = Int where 0 <= it <= 100

// Typical published figures, averaged over 500 to 2,000 Hz, where most of speech's meaning lies.
pub table Material | absorbs: Absorption | description: Str {
  marble           | 1                   | "marble or glazed tile"
  stone            | 2                   | "stone or smooth concrete"
  brick            | 4                   | "bare brick"
  plaster          | 5                   | "plaster or drywall"
  glass            | 5                   | "windows"
  wood             | 8                   | "floorboards, panelling or doors"
  carpet           | 30                  | "carpet"
  acoustic_tile    | 70                  | "acoustic tiles or panels"
  cotton           | 30                  | "a light curtain"
  velvet           | 65                  | "a heavy, pleated curtain"
  pew              | 10                  | "wooden pews or hard chairs"
  cushioned        | 40                  | "pews with cushions"
  upholstered      | 60                  | "padded seats"
}
