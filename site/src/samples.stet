// Made-up labels to practice on.

const conditioner_list = """
  Ingredients: Aqua (Water), Cetearyl Alcohol, Behentrimonium Chloride, Glycerin, Dimethicone,
  Parfum (Fragrance), Phenoxyethanol, Argania Spinosa (Argan) Kernel Oil, 1,2-Hexanediol,
  Hydrolyzed Keratin, Silk Radiance Complex (Pearl, Amino Acids), Citric Acid, Linalool.
  """

const shampoo_list = """
  Water, Sodium Laureth Sulfate, Cocamidopropyl Betaine, Sodium Chloride, Clitoria Ternatea
  (Butterfly Pea) Flower Extract, Glycerin, Fragrance, Polyquaternium-10, Citrus Hystrix Peel Oil,
  Sodium Benzoate, Disodium EDTA, 2-Bromo-2-Nitropropane-1,3-Diol, CI 42090.
  """

const serum_list = """
  Aqua/Water/Eau, Niacinamide (10%), Butylene Glycol, Glycerin, 1,2-Hexanediol, Zinc PCA (1%),
  Xanthan Gum, Centella Asiatica Extract (1,000 ppm), Sodium Hyaluronate, Allantoin,
  Ethylhexylglycerin.
  """

const sunscreen_list = """
  Active Ingredients: Avobenzone 3%, Zinc Oxide 10%, Octocrylene 5%. Inactive Ingredients: Water,
  C12-15 Alkyl Benzoate, Glycerin, Dimethicone, Glyceryl Stearate, Phenoxyethanol, Aloe Barbadensis
  Leaf Juice, Xanthan Gum, Tocopherol.
  """

const lipstick_list = """
  Ingredients: Caprylic/Capric Triglyceride, Petrolatum, Cetyl Esters, Silica, Mica, Argania Spinosa
  (Argan) Kernel Oil, Tocopherol, Parfum. May Contain (+/-): CI 77891, Iron Oxides (CI 77491,
  CI 77492), Mica, CI 19140.
  """

const mask_list = """
  Aqua, Cetearyl Alcohol, Glycerin, Cocos Nucifera (Coconut) Oil (30%), Cetrimonium Chloride,
  Oryza Sativa (Rice) Bran Oil, Parfum, Phenoxyethanol, Tocopherol.
  """

pub table Sample | title: Str              | list: Str {
  conditioner    | "Argan conditioner"     | conditioner_list
  shampoo        | "Butterfly pea shampoo" | shampoo_list
  serum          | "10% serum"             | serum_list
  sunscreen      | "Sunscreen"             | sunscreen_list
  lipstick       | "Lipstick"              | lipstick_list
  mask           | "Too good to be true"   | mask_list
}

pub fn Sample.text(self) -> Text { @list.replace("\n", " ") }
