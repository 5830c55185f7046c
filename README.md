# modeplan

Plans the mode changes of a real-time controller. SPEC.md says what it is for.
