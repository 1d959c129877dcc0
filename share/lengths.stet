// The limits on the short texts of a book, which src/pace.stet needs too. A type's message can't
// name a constant, so if you change one, reword that of Title, Dedication or PersonName.
pub const most_title_characters = 80
pub const most_dedication_characters = 200
pub const most_name_characters = 60
