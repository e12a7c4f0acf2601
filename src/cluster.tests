test "syncs are still numbered past the highest number that recv can name" {
  var cluster = Cluster { ..Cluster.new(9), sent_count: 4_294_967_294 }
  expect cluster.handle(:sync(:a)) == ["A sent 4294967295"]
  expect cluster.handle(:sync(:b)) == ["B sent 4294967296"]
  expect cluster.handle(:recv(4_294_967_295)) == ["B merged 4294967295"]
}
