// The jobs that an ingredient can have. Jobs of one family share a color.
import json { Json }

pub table Family | label: Str {
  base           | "Solvents"
  featured       | "Oils and actives"
  care           | "Care"
  cleansing      | "Cleansing"
  texture        | "Texture"
  keeping        | "Shelf life"
  finish         | "Scent and color"
}

pub table Job  | label: Str     | thai: Str           | family: Family {
  solvent      | "Solvent"      | "ตัวทำละลาย"         | :base
  plant_oil    | "Plant oil"    | "น้ำมันจากพืช"         | :featured
  botanical    | "Botanical"    | "สารสกัดจากพืช"       | :featured
  active       | "Active"       | "สารออกฤทธิ์"         | :featured
  uv_filter    | "UV filter"    | "สารกันแดด"          | :featured
  humectant    | "Humectant"    | "สารให้ความชุ่มชื้น"     | :care
  emollient    | "Emollient"    | "สารให้ความนุ่มลื่น"     | :care
  conditioner  | "Conditioner"  | "สารปรับสภาพเส้นผม"   | :care
  cleanser     | "Cleanser"     | "สารทำความสะอาด"    | :cleansing
  emulsifier   | "Emulsifier"   | "สารประสานน้ำกับน้ำมัน" | :texture
  thickener    | "Thickener"    | "สารเพิ่มความหนืด"     | :texture
  film_former  | "Film former"  | "สารก่อฟิล์ม"          | :texture
  powder       | "Powder"       | "ผงแป้ง"             | :texture
  preservative | "Preservative" | "สารกันเสีย"          | :keeping
  antioxidant  | "Antioxidant"  | "สารต้านอนุมูลอิสระ"    | :keeping
  chelator     | "Chelator"     | "สารจับโลหะ"         | :keeping
  ph_adjuster  | "pH adjuster"  | "สารปรับค่า pH"       | :keeping
  fragrance    | "Fragrance"    | "สารแต่งกลิ่น"         | :finish
  colorant     | "Colorant"     | "สารให้สี"            | :finish
  other        | "Other"        | "อื่น ๆ"              | :texture
}

pub Job is Json
