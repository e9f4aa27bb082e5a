// A beam's indexes, laid beside a chronology's at one position. The chance of luck, the check of
// the count and the check for setbacks all look at this.

pub data Alignment {
  skipped: Size,      // How many of the beam's indexes are older than all of the chronology's.
  beam: [F64],        // The beam's indexes that are compared.
  chronology: [F32],  // The chronology's index for each of those.
  following: F32?,    // Its next one, which a ring meets if it's moved a year later.
} where beam.size == chronology.size
