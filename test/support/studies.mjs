// Makes studies in the form that the page saves.
export const times = (count, make) => Array.from({ length: count }, (_, at) => make(at + 1));

// Each product has `used`, with its count in each opened pack.
function hospital(name, products) {
  return {
    name,
    yearly_packs: 10_000,
    products: products.map(({ used, ...product }, at) => [at + 1, product]),
    opened: products[0].used.map((_, pack) => ({
      used: products.map(({ used }, at) => [at + 1, used[pack]]),
    })),
    next_id: products.length + 1,
  };
}

// The first `paired` products of one hospital are paired with those of the other.
export function study(first, second, paired) {
  return {
    hospitals: { first: hospital("Hospital A", first), second: hospital("Hospital B", second) },
    pairs: { all: times(paired, id => ({ products: { first: id, second: id }, standard: "first" })) },
  };
}
