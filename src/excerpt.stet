// A part of the application's stream of edits. It shares the stream, so sending the same edits
// again at each tick copies none of them.
import ./edits { Edit }

pub data Excerpt { stream: Frozen<List<Edit>>, start: Size, end: Size }
  where start <= end <= stream.size

pub fn Excerpt.edits(self) -> [Edit] { @stream.value[@start..@end] }
