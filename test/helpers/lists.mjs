export const listOf = (count, make) => Array.from({ length: count }, (_, i) => make(i));
