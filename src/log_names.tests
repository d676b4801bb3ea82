fn role_of(name: Str, is_file: Bool) -> Role { role(name, is_file, ["w", "w-2"]) }

test role_of {
  "w.log", true     => :log("w")
  "w.1", true       => :log("w")
  "w.log.1.Z", true => :log("w")
  "w-2.log", true   => :log("w-2")
  "w.1.Z", true     => :not_plain
  "w.Z1", true      => :not_plain
  "w.LOG.1", true   => :not_plain
  "w.log", false    => :not_plain
  "w-3.log", true   => :unclear("w")
  "w-3.log", false  => :unrelated
  "w.txt", true     => :unrelated
}
