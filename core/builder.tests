import ./kernel { Kernel }

type Scene { x: Value, total: Variable, items: Array }

// Builds a loop, and returns its kernel, or else fails with the reason that it got none.
fn kernel_of(body: fn(edit Builder, Scene, Value), count: F64 = 1000.0) -> Kernel fails Unsuitable {
  var b = Builder()
  x = b.measurement("x", 2.0)
  scene = Scene { x, total: b.variable(0.0), items: b.array([x, x]) }
  start = b.here() + 1
  b.repeat(count, (edit pass, i) => body(edit pass, scene, i))
  if b.program.code.kernels.get(start) is some(kernel) { return kernel }
  _ = b.kernel_at(start)
  panic("a suitable loop gets a kernel")
}

fn add_product(edit b: Builder, scene: Scene, i: Value) {
  b.increase(scene.total, b.multiply(scene.x, i))
}

test "a loop that only adds to a total gets a kernel, unless it's too short to gain" {
  kernel = kernel_of(add_product)
  expect kernel.steps.map(step => step.kind) == [:compute, :contribute]
  expect kernel_of(add_product, count: each(3.0, 20.0)) fails :too_short
}

table Obstacle | reason: Unsuitable {
  reads_total  | :reads_total
  sets_total   | :sets_outer
  stores       | :stores
  own_array    | :own_or_empty_array
  while_loop   | :has_while_loop
}

test "a loop gets no kernel if its passes could depend on each other" {
  obstacle = each(Obstacle.all)
  _ = kernel_of((edit b, scene, i) => {
    add_product(edit b, scene, i)
    match obstacle {
      :reads_total => _ = b.get(scene.total)
      :sets_total => b.set(scene.total, i)
      :stores => b.store(scene.items, 0.0, i)
      :own_array => _ = b.load(b.array([i]), 0.0)
      :while_loop => b.repeat_while((edit check) => check.less(i, 0.0), (edit _) => {})
    }
  }) catch reason {
    expect reason == obstacle.reason
    return
  }

  panic("it got a kernel")
}

fn count_of(op: Op, kernel: Kernel) -> Int { kernel.steps.count(step => step.op == op) }

test "repeated work is shared, unless it may be taped or its first branch may be skipped" {
  kernel = kernel_of((edit b, scene, i) => {
    for _ in 0..3 { _ = (b.sin(i), b.cos(scene.x)) }
    b.when(b.less(i, 5.0), (edit low) => { _ = (low.sin(i), low.exp(i)) })
    _ = b.exp(i)
  })

  expect [Op.sin, :cos, :exp].map(op => count_of(op, kernel)) == [1, 3, 2]
}

test "a long chain of steps takes turns in two slots" {
  kernel = kernel_of((edit b, _, i) => {
    var value = i
    for _ in 0..100 { value = b.sin(value) }
  })

  expect kernel.slot_count == 3
}

test "calls that would be vast once they were inlined stay as bytecode" {
  expect kernel_of((edit b, scene, _) => {
    var function = b.function(1, (edit f, args) => f.sin(args[0]))
    for _ in 0..40 {
      inner = function
      function = b.function(1, (edit f, args) => f.call(inner, [f.call(inner, args)]))
    }

    _ = b.call(function, [scene.x])
  }) fails :too_large
}
