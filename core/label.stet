// Every result carries this, in English and French, so that it isn't mistaken for a real fire.
pub const notice = "Illustration, not a forecast / Illustration, pas une prévision"
