// Limits that several files of routes share.
import server/http

// For the routes whose work grows with the register. The scripts in test/ try them.
pub const heavy_work = http.Options { cpu: 30s, memory: 1 << 30 }
