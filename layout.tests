expect Layout.new(1, 255) succeeds
expect Layout.new(256, 0) succeeds
expect Layout.new(0, 2) fails :bad_layout
expect Layout.new(2, -1) fails :bad_layout
expect Layout.new(200, 57) fails :bad_layout
expect Layout.new(Int.max_value(), Int.max_value()) fails :bad_layout
