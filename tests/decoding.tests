import fieldwatch { Watcher }
import ./plain_decoder { decode }
import ./random_layouts { Generator, size_of }

test "a block of any layout is read as the plain decoder reads it" (seed: u32) {
  var generator = Generator(seed)
  layout = generator.record(4, [])
  var block = List.filled(size_of(layout), u8(0))
  for _ in 0..10 {
    generator.disturb(layout, edit block)
    expected = decode(layout, block, false, Map()) catch refusal {
      outcome = "{Watcher(layout, block).read("").size} read" catch error { "{error}" }
      expect outcome == "{refusal}"
      return
    }

    expect "{Watcher(layout, block).read("")[0].value}" == "{expected}"
  }
}
