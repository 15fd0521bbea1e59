// In a rules file or a catalog, LF, CR LF and a lone CR each end one line.

// A Scanner only knows LF, both where a comment ends and when it counts lines.
pub fn to_lf(text: [u8]) -> List<u8> { text.replace("\r\n", "\n").replace("\r", "\n") }
