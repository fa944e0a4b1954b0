// The ore that stands on one cell of a pile's grid. A pile has one density and one size of cell, so
// a height is measured by the kilograms below it. That keeps every cut exact.

import ./mix { LoadId, Mix }

pub data Layer { load: LoadId, bottom: Int, top: Int } where 0 <= bottom < top

// The layers run from the ground up, with no gaps. Those that touch are of different loads.
pub type Column { pub readonly layers: List<Layer> = [] }
  claim is_stacked(@layers)
  claim every i in 1..@layers.size { @layers[i - 1].load != @layers[i].load }

spec fn is_stacked(layers: [Layer]) -> Bool {
  every i, layer in layers {
    layer.bottom == if i == 0 { 0 } else { layers[i - 1].top }
  }
}

// The kilograms of a load that lie above a level.
pub spec fn kg_above(layers: [Layer], level: Int, load: LoadId) -> Int {
  claim result >= 0

  layers.sum(layer => {
    if layer.load == load { max(0, layer.top - max(layer.bottom, level)) } else { 0 }
  })
}

pub spec fn Column.kg_of(self, load: LoadId) -> Int { kg_above(@layers, 0, load) }

// Whether this is `whole` with none, some or all of its top taken off.
pub spec fn Column.is_base_of(self, whole: Column) -> Bool { is_base(@layers, whole.layers) }

spec fn is_base(layers: [Layer], whole: [Layer]) -> Bool {
  layers.size <= whole.size and every i, layer in layers {
    layer.load == whole[i].load and layer.bottom == whole[i].bottom and layer.top <= whole[i].top
  }
}

// Whether this is `base` as it was, with nothing on top of it but the load.
pub spec fn Column.is_topped_with(self, base: Column, load: LoadId) -> Bool {
  base.layers.size <= @layers.size and every i, layer in @layers {
    if i < base.layers.size { layer == base.layers[i] } else { layer.load == load }
  }
}

// Whether this is `earlier` without the load, and with every other kilogram in the same order.
pub spec fn Column.is_rid_of(self, earlier: Column, load: LoadId) -> Bool {
  kilograms(@layers) == kilograms(earlier.layers).filter(id => id != load)
}

// The load of each kilogram, from the ground up.
spec fn kilograms(layers: [Layer]) -> [LoadId] {
  last = layers.last() else return []
  kilograms(layers[..layers.size - 1]) + repeated(last.load, last.top - last.bottom)
}

spec fn repeated(load: LoadId, kg: Int) -> [LoadId] {
  claim result.size == max(kg, 0) and every id in result { id == load }

  if kg <= 0 { [] } else { repeated(load, kg - 1) + [load] }
}

pub fn Column.new() -> Column { Column {} }

pub fn Column.height(self) -> Int {
  claim result == @layers.sum(layer => layer.top - layer.bottom)

  proof stack_adds_up(@layers)
  if @layers.last() is some(last) { last.top } else { 0 }
}

// Puts ore on top. If the top layer is of the same load, it grows.
pub fn Column.add_layer(edit self, load: LoadId, kg: Int) {
  require kg > 0
  claim every id: LoadId {
    @kg_of(id) == (old self).kg_of(id) + (if id == load { kg } else { 0 })
  }

  claim @height() == (old self).height() + kg and (old self).is_base_of(self)
  claim every base: Column {
    if base.kg_of(load) == 0 and (old self).is_topped_with(base, load) {
      @is_topped_with(base, load)
    }
  }

  claim kilograms(@layers) == kilograms(old @layers) + repeated(load, kg)

  bottom = @height()
  if @layers.last()?.load == load {
    @layers[@layers.size - 1].top = bottom + kg
  } else {
    @layers.push(Layer { load, bottom, top: bottom + kg })
  }
}

// Adds the ore that lies above a level to `found`, and leaves it in place.
pub fn Column.collect_above(self, level: Int, edit found: Mix) {
  require level >= 0
  claim every id: LoadId {
    found.kg_of(id) == (old found).kg_of(id) + kg_above(@layers, level, id)
  }

  claim found.total_kg() == (old found).total_kg() + max(0, @height() - level)

  for at, layer in reverse @layers {
    invariant every id: LoadId {
      found.kg_of(id) == (old found).kg_of(id) + kg_above(@layers[at..], level, id)
    }

    invariant found.total_kg() - (old found).total_kg()
      == max(@height(), level) - max(if at == 0 { 0 } else { @layers[at - 1].top }, level)

    if layer.top <= level {
      prove every id: LoadId {
        kg_above(@layers, level, id) == kg_above(@layers[at + 1..], level, id)
      } by {
        nothing_above(@layers[..at + 1], level, id)
      }

      break
    }

    found.add(layer.load, layer.top - max(layer.bottom, level))
  }
}

pub fn Column.remove_above(edit self, level: Int) {
  require level >= 0
  claim every id: LoadId {
    @kg_of(id) == (old self).kg_of(id) - kg_above(old @layers, level, id)
  }

  claim @height() == min((old self).height(), level) and @is_base_of(old self)

  while @height() > level {
    invariant is_stacked(@layers) and is_base(@layers, old @layers)
    invariant every id: LoadId {
      kg_above(@layers, 0, id) - kg_above(@layers, level, id)
        == (old self).kg_of(id) - kg_above(old @layers, level, id)
    }

    layer = @layers.pop() else panic("a column with a height has a layer")
    if layer.bottom < level { @layers.push(Layer { ..layer, top: level }) }
  }

  prove every id: LoadId { kg_above(@layers, level, id) == 0 }
}

// Takes out a load's layers, and lets the ore above them sink.
pub fn Column.remove_load(edit self, load: LoadId) {
  claim every id: LoadId {
    @kg_of(id) == if id == load { 0 } else { (old self).kg_of(id) }
  }

  claim @is_rid_of(old self, load)

  proof layers_go_with_their_kilograms(@layers, load)
  if not @layers.any(layer => layer.load == load) { return }

  var kept = Column()
  for at, layer in @layers {
    invariant kilograms(kept.layers) == kilograms(@layers[..at].filter(done => done.load != load))

    if layer.load != load { kept.add_layer(layer.load, layer.top - layer.bottom) }
  }

  self = kept
}

proof fn nothing_above(layers: [Layer], level: Int, load: LoadId) {
  require is_stacked(layers), layers.is_empty() or layers[layers.size - 1].top <= level
  claim kg_above(layers, level, load) == 0

  if not layers.is_empty() { nothing_above(layers[..layers.size - 1], level, load) }
}

proof fn stack_adds_up(layers: [Layer]) {
  require is_stacked(layers)
  claim layers.sum(layer => layer.top - layer.bottom)
    == if layers.last() is some(last) { last.top } else { 0 }

  if not layers.is_empty() { stack_adds_up(layers[..layers.size - 1]) }
}

proof fn layers_go_with_their_kilograms(layers: [Layer], load: LoadId) {
  claim kilograms(layers.filter(layer => layer.load != load))
    == kilograms(layers).filter(id => id != load)

  if not layers.is_empty() {
    layers_go_with_their_kilograms(layers[..layers.size - 1], load)
  }
}

pub proof fn nothing_to_remove(column: Column, load: LoadId) {
  require column.kg_of(load) == 0
  claim column.is_rid_of(column, load)

  filter_all(column.layers, layer => layer.load != load)
  layers_go_with_their_kilograms(column.layers, load)
}
