// The color of a kite's paper, which is also how the page refers to that kite.
pub type Paper = white | red | green | violet | orange | blue | pink

pub const most_kites = Paper.all.size

pub fn paper_of(kite: Int) -> Paper { Paper.all[kite] }

pub fn kite_name(kite: Int) -> Text { "the {paper_of(kite).name} kite" }
