
4109149080 6863 32 2 2120
