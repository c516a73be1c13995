// Stores what a filter asks of each object, so that a vector can work on 16 of them at once.

must not panic

import ./blocks { block_size }
import ./lists

// An object's layers, its range and its world position. One that's concealed is on no layer.
pub data Card { layers: u32, start: F32, end: F32, position: [F32; 3] }

pub data CardBlock {
  layers: [u32; block_size] = [0; block_size],
  starts: [F32; block_size] = [0.0; block_size],
  ends: [F32; block_size] = [0.0; block_size],
  positions: [[F32; block_size]; 3] = [[0.0; block_size]; 3],
}

pub inline fn CardBlock.at(self, k: Int) -> Card {
  require 0 <= k < block_size

  Card {
    layers: @layers[k],
    start: @starts[k],
    end: @ends[k],
    position: [@positions[0][k], @positions[1][k], @positions[2][k]],
  }
}

pub type Cards { pub readonly blocks: List<CardBlock> = [] }

pub fn Cards.empty() -> Cards { Cards {} }

pub spec fn Cards.size(self) -> Int { @blocks.size * block_size }

// A slot that's outside the list has a blank card.
pub spec fn Cards.at(self, slot: Int) -> Card {
  opaque

  (@blocks.get(slot.floor_div(block_size)) else CardBlock {}).at(slot.floor_mod(block_size))
}

pub proof fn Cards.reads_block(self, number: Int) {
  require 0 <= number < @blocks.size
  claim every k in 0..block_size {
    identical(@blocks[number].at(k), @at(number * block_size + k))
  }
}

// Makes room for just this many slots, which are whole blocks.
pub fn Cards.resize(edit self, count: Size) {
  proved require count % block_size == 0
  claim @size() == count
  claim every slot in 0..min(count, (old self).size()) { identical(@at(slot), (old self).at(slot)) }

  lists.resize(edit @blocks, count / block_size, CardBlock {})
}

pub inline fn Cards.set(edit self, slot: Size, card: Card) {
  proved require slot < @size()
  claim @size() == (old self).size()
  claim every i in 0..@size() {
    identical(@at(i), if i == slot { card } else { (old self).at(i) })
  }

  edit block = @blocks[slot / block_size]
  k = slot % block_size
  (block.layers[k], block.starts[k], block.ends[k]) = (card.layers, card.start, card.end)
  for axis in 0..3 { block.positions[axis][k] = card.position[axis] }
}

pub inline fn Cards.set_position(edit self, slot: Size, position: [F32; 3]) {
  proved require slot < @size()
  claim @size() == (old self).size()
  claim every i in 0..@size() {
    card = (old self).at(i)
    identical(@at(i), if i == slot { Card { ..card, position } } else { card })
  }

  edit block = @blocks[slot / block_size]
  for axis in 0..3 { block.positions[axis][slot % block_size] = position[axis] }
}
