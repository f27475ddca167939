expect quote("") == "''"
expect quote("$(rm *)\n") == "'$(rm *)\n'"
expect quote(`it's\`) == `'it'\''s\'`
expect quote([0xe9]) == ['\'', 0xe9, '\'']
