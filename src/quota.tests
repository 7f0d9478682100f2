// These use small quotas. test/largest_loads.stet reaches the real ones.
import ./bench { Bench }
import ./build { with_steps }
import ./catalog { Catalog }
import ./handles { Handle, Handles }

with Handles = handles.Counter.new()

test "a full bench refuses a quantity until it releases one" {
  var bench = Bench.new(each(Quota { quantities: 2 }, Quota { steps: 5 }))
  bench.hold(Handle(1), with_steps(3))
  bench.hold(Handle(2), with_steps(2))
  expect bench.hold(Handle(3), with_steps(1)) fails :over_quota
  expect not bench.holds(Handle(3))

  bench.release(Handle(1))
  bench.hold(Handle(4), with_steps(3))
  expect bench.hold(Handle(5), with_steps(1)) fails :over_quota
}

test "a full catalog refuses a name until one is withdrawn" {
  var catalog = Catalog.new(each(Quota { quantities: 2 }, Quota { steps: 5 }))
  catalog.publish("a", with_steps(3))
  catalog.publish("b", with_steps(2))
  expect catalog.publish("c", with_steps(1)) fails :over_quota

  catalog.withdraw("a")
  catalog.publish("c", with_steps(3))
  expect catalog.publish("d", with_steps(1)) fails :over_quota
}
