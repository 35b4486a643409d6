Water | solvent | | Aqua; Eau; Purified Water; Deionized Water; น้ำ | Dissolves and carries everything else.
Ethanol | solvent | | Alcohol; Alcohol Denat.; Alcohol, Denat.; Ethyl Alcohol | Dissolves scents and dries quickly.
Isopropyl alcohol | solvent | | Isopropanol | Often arrives as the carrier of a conditioner.
Propylene glycol | solvent | | 1,2-Propanediol | Helps extracts dissolve, and holds moisture.
Dipropylene glycol | solvent | | | Carries fragrance and thins a formula.
1,2-Hexanediol | solvent | | Hexanediol | Dissolves actives and helps the preservative.
Argan oil | plant_oil | | Argania Spinosa Kernel Oil; Argania Spinosa Oil; Argan Kernel Oil; น้ำมันอาร์แกน | Softens hair and adds shine.
Coconut oil | plant_oil | | Cocos Nucifera Oil; น้ำมันมะพร้าว | Soaks into hair and limits protein loss.
Rice bran oil | plant_oil | | Oryza Sativa Bran Oil; น้ำมันรำข้าว | A light oil that softens skin and hair.
Jojoba oil | plant_oil | | Simmondsia Chinensis Seed Oil; Jojoba Seed Oil | A liquid wax, much like the skin's own oil.
Olive oil | plant_oil | | Olea Europaea Fruit Oil; น้ำมันมะกอก | A rich oil for dry skin and hair.
Sunflower oil | plant_oil | | Helianthus Annuus Seed Oil; Sunflower Seed Oil | Softens, and often carries vitamins.
Sweet almond oil | plant_oil | | Prunus Amygdalus Dulcis Oil | A mild oil that softens skin.
Shea butter | plant_oil | | Butyrospermum Parkii Butter; Vitellaria Paradoxa Butter | A solid fat that seals in moisture.
Aloe vera | botanical | | Aloe Barbadensis Leaf Juice; Aloe Barbadensis Leaf Extract; ว่านหางจระเข้ | A watery juice that's used to soothe.
Butterfly pea | botanical | | Clitoria Ternatea Flower Extract; สารสกัดอัญชัน | A blue flower, traditional in Thai hair care.
Kaffir lime | botanical | | Citrus Hystrix Fruit Extract; Citrus Hystrix Peel Oil; สารสกัดมะกรูด | Makrut, traditional for scent and shine.
Centella | botanical | | Centella Asiatica Extract; Centella Asiatica Leaf Extract; สารสกัดใบบัวบก | Gotu kola, which is used to calm skin.
Green tea | botanical | | Camellia Sinensis Leaf Extract; สารสกัดชาเขียว | A source of plant antioxidants.
Turmeric | botanical | | Curcuma Longa Root Extract; สารสกัดขมิ้น | A yellow root that's used to calm skin.
Licorice | botanical | | Glycyrrhiza Glabra Root Extract | Used to calm skin and even its tone.
Niacinamide | active | | Nicotinamide; Vitamin B3 | Evens skin tone and supports its barrier.
Vitamin C | active | | Ascorbic Acid; L-Ascorbic Acid; วิตามินซี | Brightens skin, but spoils quickly in water.
Retinol | active | low | Vitamin A | Speeds skin renewal, and works in tiny amounts.
Salicylic acid | active | | | Clears pores and loosens flakes.
Glycolic acid | active | | | Loosens dead skin cells.
Alpha-arbutin | active | | | Helps dark spots fade.
Allantoin | active | low | | Soothes skin.
Zinc PCA | active | | | Helps control oily shine.
Ceramide NP | active | low | Ceramide 3 | A fat that's found in the skin's barrier.
Zinc oxide | uv_filter | | CI 77947 | A white mineral that blocks UVA and UVB.
Octinoxate | uv_filter | | Ethylhexyl Methoxycinnamate | Absorbs UVB.
Avobenzone | uv_filter | | Butyl Methoxydibenzoylmethane | Absorbs UVA.
Octocrylene | uv_filter | | | Absorbs UVB and steadies other filters.
Glycerin | humectant | | Glycerine; Glycerol; กลีเซอรีน | Draws water into skin and hair.
Butylene glycol | humectant | | 1,3-Butanediol | Holds moisture with a light feel.
Propanediol | humectant | | 1,3-Propanediol | Holds moisture and dissolves actives.
Pentylene glycol | humectant | | 1,2-Pentanediol | Holds moisture and helps the preservative.
Panthenol | humectant | | D-Panthenol; D,L-Panthenol; Dexpanthenol; Provitamin B5 | Provitamin B5, which keeps hair and skin supple.
Sodium hyaluronate | humectant | low | Hyaluronic Acid | Holds a great deal of water on the skin.
Urea | humectant | | | Holds moisture and softens rough skin.
Betaine | humectant | | | A gentle moisturizer from sugar beet.
Mineral oil | emollient | | Paraffinum Liquidum; Liquid Paraffin | Coats skin and slows water loss.
Petrolatum | emollient | | Petroleum Jelly | Seals moisture in.
Caprylic/capric triglyceride | emollient | | | A light, stable oil made from coconut or palm.
Isopropyl myristate | emollient | | | Makes oils feel less greasy.
Cetyl esters | emollient | | | A wax that gives a smooth feel.
C12-15 alkyl benzoate | emollient | | | A dry-feeling oil that dissolves UV filters.
Squalane | emollient | | | A light oil that doesn't go rancid.
Dimethicone | emollient | | Polydimethylsiloxane | A silicone that gives slip and shine.
Dimethiconol | emollient | | | A heavier silicone that smooths split ends.
Cyclopentasiloxane | emollient | | | A silicone that spreads and then evaporates.
Behentrimonium chloride | conditioner | | | Clings to damaged hair and detangles it.
Behentrimonium methosulfate | conditioner | | | A mild detangler that also binds oil and water.
Cetrimonium chloride | conditioner | | | Stops static and eases wet combing.
Stearamidopropyl dimethylamine | conditioner | | | Smooths hair without weighing it down.
Amodimethicone | conditioner | | | A silicone that sticks where hair is damaged.
Polyquaternium-7 | conditioner | | | Leaves a thin film that stops static.
Polyquaternium-10 | conditioner | low | | Lets a shampoo detangle as it rinses.
Guar hydroxypropyltrimonium chloride | conditioner | low | | A detangler made from guar beans.
Hydrolyzed keratin | conditioner | | Hydrolysed Keratin | Pieces of protein that coat rough hair.
Hydrolyzed silk | conditioner | | Hydrolysed Silk | Pieces of protein that add softness.
Sodium laureth sulfate | cleanser | | SLES; Sodium Lauryl Ether Sulfate; Sodium Laureth Sulphate | Lifts oil away and makes the foam.
Sodium lauryl sulfate | cleanser | | SLS; Sodium Lauryl Sulphate | A strong cleanser with a lot of foam.
Cocamidopropyl betaine | cleanser | | | Thickens foam and makes a wash milder.
Cocamide MEA | cleanser | | | Steadies foam and thickens a wash.
Decyl glucoside | cleanser | | | A mild cleanser made from sugar.
Coco-glucoside | cleanser | | | A mild cleanser made from sugar and coconut.
Glyceryl stearate | emulsifier | | Glyceryl Monostearate | Keeps oil and water mixed.
PEG-100 stearate | emulsifier | | | Keeps oil and water mixed.
Ceteareth-20 | emulsifier | | | Keeps a cream from separating.
Polysorbate 20 | emulsifier | | | Mixes fragrance into water.
PEG-40 hydrogenated castor oil | emulsifier | | | Mixes a little oil into a clear liquid.
Trideceth-6 | emulsifier | | | Keeps silicone spread through water.
Cetearyl alcohol | thickener | | Cetostearyl Alcohol | A soft wax that makes a cream. It isn't drying.
Cetyl alcohol | thickener | | | A soft wax that gives body and glide.
Stearyl alcohol | thickener | | | A soft wax that firms a cream.
Stearic acid | thickener | | | A fatty acid that firms a cream.
Salt | thickener | | Sodium Chloride; เกลือ | Thickens a shampoo.
Xanthan gum | thickener | low | | A gum that turns water into a gel.
Carbomer | thickener | low | | Makes a clear gel from very little.
Hydroxyethylcellulose | thickener | | | A plant-based gum that adds slip.
PVP | film_former | | Polyvinylpyrrolidone | Dries to a film that holds a style.
Acrylates copolymer | film_former | | | Leaves a flexible, water-resistant film.
Talc | powder | | | Gives slip and soaks up oil.
Silica | powder | | | Soaks up oil for a matte finish.
Kaolin | powder | | | A clay that soaks up oil.
Phenoxyethanol | preservative | low | 2-Phenoxyethanol | Stops germs, and is capped by law.
Methylparaben | preservative | low | | Stops mold and bacteria.
Propylparaben | preservative | low | | Stops mold and yeast.
Sodium benzoate | preservative | low | | Stops mold and yeast in an acidic formula.
Potassium sorbate | preservative | low | | Stops mold and yeast.
Methylisothiazolinone | preservative | low | | Stops bacteria in tiny amounts. A known allergen.
Methylchloroisothiazolinone | preservative | low | | Stops germs in tiny amounts. A known allergen.
DMDM hydantoin | preservative | low | | Stops germs by releasing a little formaldehyde.
Bronopol | preservative | low | 2-Bromo-2-Nitropropane-1,3-Diol | Stops bacteria in tiny amounts.
Chlorphenesin | preservative | low | | Stops mold and bacteria.
Ethylhexylglycerin | preservative | low | | Helps the main preservative work.
Caprylyl glycol | preservative | low | 1,2-Octanediol | Helps the main preservative, and softens skin.
Vitamin E | antioxidant | low | Tocopherol; วิตามินอี | Keeps oils from going rancid.
Vitamin E acetate | antioxidant | | Tocopheryl Acetate | A stable form of vitamin E.
BHT | antioxidant | low | Butylated Hydroxytoluene | Keeps oils and scents from spoiling.
Disodium EDTA | chelator | low | | Traps the metals in hard water.
Tetrasodium EDTA | chelator | low | | Traps metals that would spoil a formula.
Citric acid | ph_adjuster | | | Makes a formula slightly acidic, like skin.
Lactic acid | ph_adjuster | | | Lowers the pH, and exfoliates in larger amounts.
Sodium hydroxide | ph_adjuster | | Caustic Soda | Raises the pH.
Triethanolamine | ph_adjuster | | | Raises the pH and sets a gel.
Fragrance | fragrance | | Parfum; Perfume; น้ำหอม | A blend of scents, listed as one ingredient.
Limonene | fragrance | low | D-Limonene | A citrus scent, listed since it can cause allergy.
Linalool | fragrance | low | | A floral scent, listed since it can cause allergy.
Hexyl cinnamal | fragrance | low | | A jasmine scent, listed since it can cause allergy.
Menthol | fragrance | | | Smells of mint and feels cool.
Titanium dioxide | colorant | | CI 77891 | A white pigment, and a UV filter in sunscreens.
Iron oxides | colorant | | CI 77491; CI 77492; CI 77499 | Red, yellow and black pigments.
Mica | colorant | | CI 77019 | A mineral that adds shimmer.
Yellow 5 | colorant | low | CI 19140; Tartrazine | Tints the product yellow.
Blue 1 | colorant | low | CI 42090 | Tints the product blue.
Toluene-2,5-diamine | colorant | | Toluene-2,5-Diamine Sulfate | A permanent hair dye. A known allergen.
