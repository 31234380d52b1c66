// Titles are looked up once, and the rules then name a page or a template by its id.

pub type PageId = Size  // A position in `Wiki.pages`.
