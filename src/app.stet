// The state of the interface. There are no ports here.
import ./alphabet { Letter }

pub data App { letter: Letter = :r }
