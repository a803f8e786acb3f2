# files: src/routing
