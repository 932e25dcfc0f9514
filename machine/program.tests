import ./assembler { assemble }
import ./instructions { Opcode }

fn blocks_of(source: Str) -> List<Block> { Program.load(assemble(source)).loaded.parts.blocks }

const countdown = """
          push 3
  again:  call think
          push 1
          sub
          dup
          jump_if again
          halt
  think:  sense random
          jump_unless done
          act move
          drop
  done:   ret
  """

test "a block starts at each target and after each jump, and costs its instructions' total" {
  costs = Program.load(assemble(countdown)).block_costs().map(block => (block.offset, block.cost))
  expect costs == [(0, 1), (5, 4), (8, 5), (18, 1), (19, 7), (24, 21), (27, 4)]
}

test "each block knows where control goes next" {
  expect blocks_of(countdown).map(block => block.exit)
    is [:jump(1), :call(4, 2), :branch(1, 3), :halt, :branch(5, 6), :jump(6), :ret]
}

test "a block knows how far down and up it takes the stack" {
  (source, needs, growth) = each(
    ("halt", 0, 0),
    ("swap, halt", 2, 0),
    ("over, halt", 2, 1),
    ("push 1, push 2, add, add, add, halt", 2, 2),
    ("drop, push 1, push 1, halt", 1, 1),
    ("top: jump_if top, halt", 1, 0),
  )

  block = blocks_of(source)[0]
  expect block.needs == needs and block.growth == growth
}

test "the largest programs load, as one block or as a block for each byte" {
  halts = List.filled(65_536, Opcode.halt.code)
  expect Program.load(halts).block_costs().size == 65_536

  divisions = List.filled(65_535, Opcode.div.code) + [Opcode.halt.code]
  expect Program.load(divisions).block_costs() == [BlockCost { offset: 0, cost: 65_535 * 8 + 1 }]
}
