// What an officer writes down about one household. A form shows the message after each `where`.
import json { Json }
import time
import ./area { Area }
import ./naming { Name }

pub const max_plots = 60
pub const max_visits = 30

// There's no such thing as a visit without agreement, so none can be sent or saved.
pub type Agreement = Bool where it, "A household can only be recorded with its agreement."

pub type Remark = Text where it.char_count() <= 500, "Keep this to 500 characters."

// Land under one local name. `description` is how the farmer describes the variety.
pub data Plot { key id: Int, crop_id: Text, name: Name, area: Area, description: Remark = "" }

// What's asked afresh each time that an officer comes.
pub data Visit {
  has_agreed: Agreement,
  offers_seed: Bool,  // This is a second agreement, which lets a curator see the household's name.
  date: time.Date,
  plots: List<Plot>,
  notes: Remark = "",
}

// One visit, along with whose it was.
pub data Interview {
  has_agreed: Agreement,
  offers_seed: Bool,
  household: Name,
  village_id: Text,
  date: time.Date,
  plots: List<Plot>,
  notes: Remark = "",
}

// All of this is the officer's to read and to set. Who the officer is, is saved outside it.
pub Interview is Json

pub fn Interview.visit(self) -> Visit {
  Interview { has_agreed, offers_seed, date, plots, notes, .. } = self
  Visit { has_agreed, offers_seed, date, plots, notes }
}
