// Pictures with a byte for each channel, as the lettering and the slices are stored.

// A byte v means v/255. The three channels aren't multiplied by alpha.
pub data Pixel { red: u8, green: u8, blue: u8, alpha: u8 }

pub const clear = Pixel { red: 0, green: 0, blue: 0, alpha: 0 }
