// The script that's being written, and what comes of it.
import ../motion/timeline { Timeline }
import ../patter/samples { Sample }
import ../patter/sheet { follow }

pub var patter = Sample.saturday_night.patter()
pub live lines = follow(@patter)
pub live timeline = Timeline(@lines)
pub live stuck_line = @lines.find_where(line => line.has_refusal())

pub fn write(text: Str) { @patter = text }
