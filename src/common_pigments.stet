// The pigments that easel paintings most often have, to start a library from.
import ../share/pigment { Color, Composition, Formula, PigmentName }
import ./state { Pigment }

// Hydrogen, carbon, nitrogen and oxygen are left out, since the binder and the varnish have them
// too. So is any element that a pigment only sometimes has, since its absence would rule that out.
pub fn all() -> List<Pigment> {
  [
    entry("Lead white", "2PbCO₃·Pb(OH)₂", "#f4f1e6", [:lead]),
    entry("Chalk", "CaCO₃", "#ece7da", [:calcium]),
    entry("Gypsum", "CaSO₄·2H₂O", "#e9e6df", [:calcium, :sulfur]),
    entry("Zinc white", "ZnO", "#f5f7f6", [:zinc]),
    entry("Titanium white", "TiO₂", "#ffffff", [:titanium]),
    entry("Lead-tin yellow", "Pb₂SnO₄", "#f0d960", [:lead, :tin]),
    entry("Naples yellow", "Pb₂Sb₂O₇", "#f2c94c", [:lead, :antimony]),
    entry("Orpiment", "As₂S₃", "#f0b323", [:arsenic, :sulfur]),
    entry("Yellow ocher", "FeO(OH)", "#c8922f", [:iron]),
    entry("Chrome yellow", "PbCrO₄", "#ffb400", [:lead, :chromium]),
    entry("Cadmium yellow", "CdS", "#ffd21f", [:cadmium, :sulfur]),
    entry("Vermilion", "HgS", "#d9381e", [:mercury, :sulfur]),
    entry("Red lead", "Pb₃O₄", "#ec6528", [:lead]),
    entry("Red ocher", "Fe₂O₃", "#a0452e", [:iron]),
    entry("Madder lake", "Alizarin on alumina", "#a3213f", [:aluminum]),
    entry("Cadmium red", "Cd(S,Se)", "#cf2228", [:cadmium, :selenium, :sulfur]),
    entry("Ultramarine", "Na₈Al₆Si₆O₂₄S₃", "#2b46a8", [:sulfur, :silicon, :aluminum, :sodium]),
    entry("Azurite", "Cu₃(CO₃)₂(OH)₂", "#3274b5", [:copper]),
    entry("Smalt", "Cobalt potash glass", "#5468b0", [:cobalt, :potassium, :silicon]),
    entry("Prussian blue", "Fe₄[Fe(CN)₆]₃", "#14365c", [:iron]),
    entry("Cobalt blue", "CoAl₂O₄", "#1d55c4", [:cobalt, :aluminum]),
    entry("Cerulean blue", "CoO·nSnO₂", "#3a93c9", [:tin, :cobalt]),
    entry("Verdigris", "Cu(CH₃COO)₂·H₂O", "#3aa593", [:copper]),
    entry("Malachite", "Cu₂CO₃(OH)₂", "#3d9962", [:copper]),
    entry("Green earth", "Celadonite, glauconite", "#7d9068", [:iron, :potassium, :silicon]),
    entry("Emerald green", "Cu(CH₃COO)₂·3Cu(AsO₂)₂", "#2fb672", [:arsenic, :copper]),
    entry("Viridian", "Cr₂O₃·2H₂O", "#23775f", [:chromium]),
    entry("Umber", "Iron and manganese oxides", "#63452c", [:iron, :manganese]),
    entry("Bone black", "C + Ca₅(PO₄)₃OH", "#26221f", [:calcium, :phosphorus]),
  ]
}

pub const names: List<Text> = all().map(common => Text(common.name))

fn entry(name: PigmentName, formula: Formula, color: Color, elements: Composition) -> Pigment {
  Pigment { name, formula, color, elements }
}
