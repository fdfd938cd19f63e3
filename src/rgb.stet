// Colors as the eye sees them.

pub data Rgb { red: u8, green: u8, blue: u8 }
