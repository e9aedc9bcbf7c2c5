test is_path {
  "a.md"       => true
  "a/b/.c"     => true
  "C# [1].png" => true
  ""           => false
  "/a"         => false
  "a/"         => false
  "a//b"       => false
  "./a"        => false
  "a/../b"     => false
}

expect folder_of("a/b/b") == "a/b/" and folder_of("a") == ""

test key {
  " Plan.MD "   => "plan"
  "Cafe\u{301}" => "café"
  "ÉTÉ/Juin.md" => "été/juin"
  "plan.md.md"  => "plan.md"
  "picture.png" => "picture.png"
  ".md"         => ".md"
  "notes/.md"   => "notes/.md"
}

expect heading_key(" Next\n  STEPS") == "next steps"

test web_key {
  "Next steps, part 2"     => "next-steps-part-2"
  "A & `b_c` - D\t"        => "a--b_c---d"
  "E\u{301}TÉ 東京"        => "été-東京"
  "हिन्दी भाषा"             => "हिन्दी-भाषा"
  "\u{26a0}\u{fe0f} Care!" => "-care"
}

test key_in {
  "a/b/", "C"          => "c"
  "a/b/", "/c"         => "/c"
  "A/b/", "./c.md"     => "/a/b/c"
  "a/b/", "../x/./c"   => "/a/x/c"
  "a/b/", "../../c"    => "/c"
  "a/b/", "../../../c" => "../"
}

test spelled_path {
  "A/b/", "C.md"        => "A/b/C.md"
  "a/b/", "/c "         => "c "
  "a/b/", "./../x/../c" => "a/c"
  "a/", "../../a/c"     => none
}

test spellings {
  "a/b/c.md" => ["c.md", "b/c.md", "a/b/c.md", "/a/b/c.md"]
  "c.md"     => ["c.md", "/c.md"]
  " /c.md"   => ["c.md", "/ /c.md"]
}

test steps {
  "", ""             => 0
  "a/", "a/"         => 0
  "a/", ""           => 1
  "a/", "a/b/"       => 1
  "a/", "ab/"        => 2
  "a/b/c/", "a/x/c/" => 4
}
