expect is_site_name(each("a.example", "www.my-shop.co.uk", "xn--bcher-kva.xn--p1ai"))
expect not is_site_name(each("", "localhost", "A.example", "a.example.", "a..example", "10.0.0.1"))
expect not is_site_name(each("a.example:81", "a.example/x", "b.example@a.example", "é.example"))
expect is_site_name("{"a".repeat(63)}.com") and not is_site_name("{"a".repeat(64)}.com")
expect is_site_name("{"a.".repeat(125)}com") and not is_site_name("{"a.".repeat(125)}info")

fn servers(addresses: [Str]) -> List<Text> {
  servers_at(addresses.map(text => addr.parse(text) else panic("not an address")))
}

expect servers(["192.0.2.2", "192.0.2.1"]) == ["192.0.2.1", "192.0.2.2"]
expect servers(["192.0.2.1", "::ffff:192.0.2.1", "64:ff9b::192.0.2.1"]) == ["192.0.2.1"]
expect servers(["2001:db8::1", "2001:DB8:0:0::2"]) == ["2001:db8::/64"]
expect servers(["2001:db8::1", "2001:db8:0:1::1"]).size == 2
