// The script that's being written, and what comes of it.
import ../patter/samples { Sample }
import ../patter/sheet { follow }

pub var patter = Sample.saturday_night.patter()
pub live lines = follow(@patter)

pub fn write(text: Str) { @patter = text }
